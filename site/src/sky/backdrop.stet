// Works out the sky and the sea of cloud, a pixel at a time. They're soft, so a small picture of
// them can be stretched over the window.
import vectors { vec2, vec3 }
import ../rules/frame { Frame }
import ../rules/halo { Halo }
import ../rules/scene { Scene }
import ../rules/space { Place, mix }
import ../rules/sun { Sun }
import ../rules/viewpoint { Viewpoint, focal_length }
import ./billows { Billows }
import ./daylight { Color, Daylight }
import ./glory

// How far the crests stand above the troughs, and the height of the level that shadows fall on.
const swell = 95.0
const sea_level = 0.6

// The haze hides half of the clouds' shading at this depth.
const haze_depth = 4200.0

pub data Backdrop { from: Viewpoint, light: Sun, halo: Halo?, frame: Frame }

pub fn Backdrop.of(shown: Scene, size: Frame) -> Backdrop {
  halo = Halo.around(shown.pieces().flat_map(piece => piece.wire.places), shown.light)
  Backdrop { from: shown.from, light: shown.light, halo, frame: size }
}

// Each pixel has four bytes, which are red, green, blue and opacity.
pub data Bitmap { columns: Int, rows: Int, bytes: List<u8> }

// The lines of sight through one row of pixels.
data Row { first: Place, step: Place }

// How far up a column of pixels has been painted, and how bright the cloud is there.
data Column { top: Int, edge: F64, brightness: F64 = 0.5, mist: F64 = 0.5 }

pub fn Backdrop.render(self, clouds: Billows, pixel_count: F64) -> Bitmap {
  shape = @frame.width / @frame.height
  columns = (pixel_count * shape).sqrt().to_int_clamped(1, 2000)
  rows = (pixel_count / shape).sqrt().to_int_clamped(1, 2000)
  var bitmap = Bitmap { columns, rows, bytes: List.filled(columns * rows * 4, u8(255)) }
  @add_sky(edit bitmap)
  @add_clouds(edit bitmap, clouds)
  @add_halo(edit bitmap)
  bitmap
}

fn Backdrop.row(self, bitmap: Bitmap, y: Int) -> Row {
  down = (F64(y) + 0.5) / F64(bitmap.rows) * @frame.height
  left = @from.sight(@frame.point_at(0.0, down))
  step = (@from.sight(@frame.point_at(@frame.width, down)) - left) / F64(bitmap.columns)
  Row { first: left + step * 0.5, step }
}

fn Row.sight(self, x: Int) -> Place { @first + @step * F64(x) }

fn Bitmap.get(self, x: Int, y: Int) -> Color {
  at = (y * @columns + x) * 4
  vec3(F64(@bytes[at]), F64(@bytes[at + 1]), F64(@bytes[at + 2]))
}

fn Bitmap.set(edit self, x: Int, y: Int, color: Color) {
  at = (y * @columns + x) * 4
  @bytes[at] = u8(color.x.to_int_clamped(0, 255))
  @bytes[at + 1] = u8(color.y.to_int_clamped(0, 255))
  @bytes[at + 2] = u8(color.z.to_int_clamped(0, 255))
}

// How much of the sun's glare there is along a line of sight, from 0 to 1.
fn Backdrop.glare(self, sight: Place) -> F64 {
  away = 1.0 - sight.dot(@light.toward) / sight.length_squared().sqrt()
  min(0.55 / (1.0 + away * 22.0) + 0.00025 / (away + 1e-6), 1.0)
}

fn Backdrop.add_sky(self, edit bitmap: Bitmap) {
  colors = Daylight.under(@light)
  for y in 0..bitmap.rows {
    row = @row(bitmap, y)
    if row.first.y < -0.05 { return }
    middle = row.sight(bitmap.columns / 2)
    color = colors.sky_at(max(middle.y, 0.0) / middle.length())
    for x in 0..bitmap.columns {
      bitmap.set(x, y, color.mix(colors.glow, @glare(row.sight(x))))
    }
  }
}

// This works from the nearest clouds to the furthest, lifting each sample by its height. A sample
// is only painted where it rises above those before it, so a billow hides what's behind it.
fn Backdrop.add_clouds(self, edit bitmap: Bitmap, clouds: Billows) {
  colors = Daylight.under(@light)
  sunward = vec2(@light.bearing.sin(), @light.bearing.cos()) * 16.0
  contrast = 1.3 + 1.0 * @light.height.cos()
  pixels_per_unit = @frame.scale() * F64(bitmap.rows) / @frame.height
  relief = min(swell, @from.eye.y * 0.3) * @from.tilt.cos * focal_length * pixels_per_unit
  clearing = min(0.22 / pixels_per_unit, 0.7)

  first_row = bitmap.rows * 5 / 4
  var columns = List.filled(bitmap.columns, Column { top: first_row, edge: F64(first_row) })
  for y in reverse -bitmap.rows / 4..first_row {
    row = @row(bitmap, y)
    if row.first.y > -0.001 { return }
    depth = @from.eye.y / -row.first.y
    haze = depth * depth / (depth * depth + haze_depth * haze_depth)
    (shaded, lit) = (colors.shaded.mix(colors.haze, haze), colors.lit.mix(colors.haze, haze))

    // Far off, the rows are too far apart to follow a billow's outline, so the sea flattens.
    lift = relief / depth * (1.0 - haze).powi(4)
    for x, edit column in columns {
      sight = row.sight(x)
      place = @from.eye + sight * depth
      height = clouds.height_at(place.x, place.z)
      edge = F64(y) - (height - sea_level) * lift
      if edge > F64(column.top - 1) { continue }

      slope = height - clouds.height_at(place.x + sunward.x, place.z + sunward.y)
      brightness = (height + 0.04 + slope * contrast).clamp(-0.2, 1.04)
      while F64(column.top - 1) >= edge and column.top > 0 {
        column.top -= 1
        share = (column.edge - F64(column.top)) / max(column.edge - edge, 1.0)
        column.mist = mix(column.mist, mix(column.brightness, brightness, share), clearing)
        if column.top >= bitmap.rows { continue }
        bitmap.set(x, column.top, shaded.mix(lit, column.mist).mix(colors.glow, @glare(sight)))
      }

      (column.edge, column.brightness) = (edge, brightness)
    }
  }
}

// The halo lies on the flat sea and ignores the billows, as the shadow does.
fn Backdrop.add_halo(self, edit bitmap: Bitmap) {
  halo = @halo else return
  for y in 0..bitmap.rows {
    row = @row(bitmap, y)
    if row.first.y >= 0.0 { continue }
    depth = @from.eye.y / -row.first.y
    for x in 0..bitmap.columns {
      distance = halo.distance(@from.eye + row.sight(x) * depth)
      if distance < glory.outer_edge { bitmap.set(x, y, glory.tint(bitmap.get(x, y), distance)) }
    }
  }
}
