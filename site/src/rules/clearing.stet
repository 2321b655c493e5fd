// Finds a place for notices that's clear of a shadow. All of these sizes are in pixels.
import ./frame { Frame }
import ./space { Point }

// Notices keep within this much of the window's right side.
const column_width = 380.0

// This has room for a notice of three lines.
const least_height = 90.0

// The pen needs room to meet the shadow.
const margin = 20.0

pub data Strip { top: F64, bottom: F64 }

pub fn Strip.height(self) -> F64 { @bottom - @top }

// It's above the shadow if there's room, or else below. It only covers the controls if it has to.
pub fn strip_beside(shadow: [Point], size: Frame) -> Strip {
  (below_prompt, above_tools) = if size.height < 500.0 {
    (85.0, size.height - 130.0)
  } else {
    (180.0, size.height - 200.0)
  }

  pixels = shadow.map(point => size.pixel_at(point))
  (low, high) = space.bounds(pixels.filter(pixel => pixel.x > size.width - column_width - margin))
    else return Strip { top: below_prompt, bottom: size.height }

  above = Strip { top: 0.0, bottom: low.y - margin }
  below = Strip { top: high.y + margin, bottom: size.height }
  choices = [
    Strip { ..above, top: below_prompt },
    Strip { ..below, bottom: above_tools },
    above,
    below,
  ]

  // A shadow that's as tall as the window leaves no room, and a notice still has to be read.
  choices.first_where(strip => strip.height() >= least_height)
    else Strip { top: size.height - least_height, bottom: size.height }
}
