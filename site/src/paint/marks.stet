// The aids to aiming: the ring, the arrow, the dotted guide and the knot's scale.
import browser
import ../rules/knot { Rhythm }
import ../rules/layout
import ../rules/release { Release, ticks_a_swing }
import ../rules/vector { Vector }
import ./colors
import ./shapes { circle, fill, label, line, stroke }

const ink = "#7b2fd0"
const paper = "#ffffffe6"
const ring_radius = 13.0

// The guide shows only the start of a swing, and the rest is for the player to foresee.
const guide_ticks = 4 * ticks_a_swing

// The dots are a tick apart, so they crowd together just where the sand will be thick.
pub fn paint_guide(pen: CanvasRenderingContext2D, aim: Release) {
  for tick in 0..guide_ticks {
    pen.global_alpha = 0.9 * (1.0 - F64(tick) / F64(guide_ticks))
    circle(pen, aim.place_at(tick), 1.9)
    fill(pen, ink)
  }

  pen.global_alpha = 1
}

pub fn paint_handles(pen: CanvasRenderingContext2D, aim: Release, zoom: F64) {
  (ring, handle) = (aim.pull(), layout.arrow_handle(aim))
  along = (handle - ring).with_length(1.0)
  has_flick = aim.flick() != Vector {}

  if not has_flick { pen.set_line_dash([1, 7]) }
  line(pen, [ring + along * ring_radius, handle])
  stroke_in_ink(pen)
  pen.set_line_dash(List<F64>())
  circle(pen, ring, ring_radius)
  stroke_in_ink(pen)

  circle(pen, handle, 11.0)
  fill(pen, ink)
  stroke(pen, paper, 1.5)
  if has_flick { paint_chevron(pen, handle, aim.flick().with_length(1.0)) }

  // Each label is on the side that's away from the other handle.
  side = Vector { y: if along.y > 0.2 { -26.0 } else { 26.0 } } * zoom.sqrt()
  label(pen, "pull", layout.kept_in_picture(ring + side), ink, zoom)
  label(pen, "flick", layout.kept_in_picture(handle - side), ink, zoom)
}

fn paint_chevron(pen: CanvasRenderingContext2D, center: Vector, along: Vector) {
  across = Vector { x: -along.y, y: along.x } * 4.5
  back = center - along * 2.0
  line(pen, [back + across, center + along * 4.0, back - across])
  stroke(pen, paper, 2.2)
}

// Shows where the simple rhythms are on the cord.
pub fn paint_scale(pen: CanvasRenderingContext2D, zoom: F64) {
  for index, rhythm in Rhythm.all {
    place = layout.knot_place(rhythm.notch, Vector {})
    side = Vector { x: if index % 2 == 0 { 1.0 } else { -1.0 } }
    line(pen, [place + side * 14.0, place + side * 28.0])
    stroke(pen, colors.cord, 1.5)
    label(pen, rhythm.label(), place + side * (26.0 + 22.0 * zoom), "#8c2a14", zoom)
  }
}

// A pale edge keeps ink clear over dark sand and wood.
fn stroke_in_ink(pen: CanvasRenderingContext2D) {
  stroke(pen, paper, 5.5)
  stroke(pen, ink, 3.0)
}
