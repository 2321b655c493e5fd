// The colors of the sky and the clouds, which warm as the sun sinks.
import vectors { Vec3, vec3 }
import ../rules/sun { Sun }

// Red, green and blue, from 0 to 255.
pub type Color = Vec3<F64>

pub data Daylight { zenith: Color, sky: Color, haze: Color, lit: Color, shaded: Color, glow: Color }

const noon = Daylight {
  zenith: vec3(30.0, 76.0, 162.0),
  sky: vec3(134.0, 182.0, 230.0),
  haze: vec3(244.0, 228.0, 222.0),
  lit: vec3(254.0, 247.0, 242.0),
  shaded: vec3(168.0, 182.0, 224.0),
  glow: vec3(255.0, 250.0, 230.0),
}

const dusk = Daylight {
  zenith: vec3(44.0, 54.0, 124.0),
  sky: vec3(176.0, 140.0, 186.0),
  haze: vec3(255.0, 196.0, 156.0),
  lit: vec3(255.0, 210.0, 178.0),
  shaded: vec3(140.0, 122.0, 180.0),
  glow: vec3(255.0, 238.0, 200.0),
}

pub fn Daylight.under(light: Sun) -> Daylight {
  share = ((light.height - sun.lowest) / 1.1).clamp(0.0, 1.0)
  Daylight {
    zenith: dusk.zenith.mix(noon.zenith, share),
    sky: dusk.sky.mix(noon.sky, share),
    haze: dusk.haze.mix(noon.haze, share),
    lit: dusk.lit.mix(noon.lit, share),
    shaded: dusk.shaded.mix(noon.shaded, share),
    glow: dusk.glow.mix(noon.glow, share),
  }
}

// The sky's color, where `rise` is the sine of the angle above the horizon.
pub fn Daylight.sky_at(self, rise: F64) -> Color {
  @haze.mix(@sky, 1.0 - (-rise * 16.0).exp()).mix(@zenith, 1.0 - (-rise * rise * 15.0).exp())
}
