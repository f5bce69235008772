// A puzzle's patches, which are marked on the glass.
import browser
import math { tau }
import ../rules/patch { Reading }
import ../rules/vector { Vector }
import ./shapes { circle, fill, stroke, write }

const wanted = "#33200f"
const clear = "#0c85b8"
const filling = "#d98a00"
const met = "#14913f"
const spoiled = "#dc2626"

pub fn paint(pen: CanvasRenderingContext2D, readings: [Reading], zoom: F64) {
  for index, reading in readings {
    color = color_of(reading)
    (center, radius) = (reading.patch.spot.center(), F64(reading.patch.spot.radius))

    // A patch that's waiting for sand is shaded, and the others are only tinted.
    pen.global_alpha = if color == wanted { 0.3 } else { 0.13 }
    circle(pen, center, radius)
    fill(pen, color)
    pen.global_alpha = 1

    match reading.patch.goal {
      :darken => paint_progress(pen, center, radius, reading)
      :keep_clear => paint_dashes(pen, center, radius, color)
    }

    badge = center + Vector { x: 0.8, y: -0.8 } * (radius + 3.0 * zoom)
    circle(pen, badge, 9.5 * zoom)
    fill(pen, color)
    write(pen, letter(index), badge, "white", zoom)
  }
}

// Patches are lettered, to match them with their figures in the panel.
pub fn letter(index: Int) -> Text { "{Char(u8('A' + index))}" }

fn color_of(reading: Reading) -> Str {
  match reading.patch.goal {
    :darken => if reading.is_met() { met } else { wanted }
    :keep_clear => if reading.is_met() { clear } else { spoiled }
  }
}

// The rim turns amber as the patch fills, and green only once it's met.
fn paint_progress(pen: CanvasRenderingContext2D, center: Vector, radius: F64, reading: Reading) {
  share = reading.share()
  circle(pen, center, radius + 1.5)
  stroke(pen, wanted, 2.5)
  if share == 0.0 { return }

  pen.begin_path()
  pen.arc(center.x, center.y, radius + 2.0, -tau / 4.0, (share - 0.25) * tau)
  stroke(pen, if reading.is_met() { met } else { filling }, 4.5)
}

fn paint_dashes(pen: CanvasRenderingContext2D, center: Vector, radius: F64, color: Str) {
  pen.save()
  pen.set_line_dash([3.2, 5.2])
  circle(pen, center, radius + 1.4)
  stroke(pen, color, 2.5)
  pen.restore()
}
