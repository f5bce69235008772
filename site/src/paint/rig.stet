// The gantry, the Y-shaped cord and the funnel.
import browser
import math
import ../rules/knot { Knot }
import ../rules/layout { above, beam_height, hook_height, rim_height, spout_height }
import ../rules/vector { Vector }
import ./colors
import ./shapes { box, circle, fill, line, oval, stroke }

const brass = "#d9a94e"
const dark_brass = "#5a3c12"
const sand_color = "#8a5226"

const leg_offset = 400.0
const arm_offset = 150.0
const rim_radius = 29.0

// How flat a level circle looks.
const tilt = 0.28

pub fn paint_gantry(pen: CanvasRenderingContext2D) {
  for x in [-leg_offset, leg_offset] {
    box(pen, Vector { x, y: -beam_height / 2.0 }, 11.0, beam_height + 20.0, 3.0)
    fill(pen, "#2c1d13")
    box(pen, Vector { x: x * 0.985 }, 30.0, 44.0, 6.0)
    fill(pen, "#352317")
    circle(pen, Vector { x }, 3.5)
    fill(pen, dark_brass)
  }

  box(pen, Vector { y: -beam_height - 14.0 }, 2.0 * leg_offset + 28.0, 18.0, 5.0)
  fill(pen, colors.wood)
  stroke(pen, colors.wood_edge, 1.5)
}

pub fn paint_cord(pen: CanvasRenderingContext2D, notch: Knot, funnel: Vector) {
  knot = layout.knot_place(notch, funnel)
  eyes = [Vector { x: -arm_offset, y: -beam_height }, Vector { x: arm_offset, y: -beam_height }]
  for end in [eyes[0], eyes[1], above(funnel, hook_height)] {
    line(pen, [knot, end])
    stroke(pen, colors.cord_edge, 3.2)
    stroke(pen, colors.cord, 1.6)
  }

  for eye in eyes {
    circle(pen, eye, 4.5)
    stroke(pen, brass, 2.0)
  }
}

pub fn paint_knot(pen: CanvasRenderingContext2D, notch: Knot, funnel: Vector) {
  knot = layout.knot_place(notch, funnel)
  circle(pen, knot, 10.0)
  fill(pen, "#d9482b")
  stroke(pen, colors.cord_edge, 1.5)
  circle(pen, knot + Vector { x: -3.0, y: -3.5 }, 3.0)
  fill(pen, "#ffffff70")
}

// `fullness` is the share of the sand that's still in the funnel.
pub fn paint_funnel(pen: CanvasRenderingContext2D, place: Vector, fullness: F64) {
  cone(pen, place, 1.0)
  fill(pen, "#fff8ea8c")

  // A cone's height goes as the cube root of what it holds.
  if fullness > 0.0 {
    level = 0.9 * fullness.cbrt()
    cone(pen, place, level)
    fill(pen, sand_color)
    mouth(pen, place, level)
    fill(pen, "#b97b3e")
  }

  cone(pen, place, 1.0)
  stroke(pen, dark_brass, 1.5)
  mouth(pen, place, 1.0)
  stroke_in_brass(pen)

  (rim, side) = (above(place, rim_height), Vector { x: rim_radius })
  line(pen, [rim - side, above(place, hook_height), rim + side])
  stroke_in_brass(pen)
  line(pen, [above(place, spout_height + 5.0), above(place, spout_height - 3.0)])
  stroke(pen, dark_brass, 7.0)
  stroke(pen, brass, 4.5)
}

pub fn paint_stream(pen: CanvasRenderingContext2D, place: Vector) {
  line(pen, [above(place, spout_height), place])
  stroke(pen, sand_color, 2.2)
}

// The outline of the funnel, from its spout up to this share of its height.
fn cone(pen: CanvasRenderingContext2D, place: Vector, level: F64) {
  (top, tip) = (level_center(place, level), above(place, spout_height))
  pen.begin_path()
  pen.ellipse(top.x, top.y, rim_radius * level, rim_radius * level * tilt, 0, math.pi, math.tau)
  pen.line_to(tip.x, tip.y)
  pen.close_path()
}

fn mouth(pen: CanvasRenderingContext2D, place: Vector, level: F64) {
  oval(pen, level_center(place, level), rim_radius * level, rim_radius * level * tilt)
}

fn level_center(place: Vector, level: F64) -> Vector {
  above(place, spout_height + (rim_height - spout_height) * level)
}

// A dark edge lets brass show against both the lit glass and the dark room.
fn stroke_in_brass(pen: CanvasRenderingContext2D) {
  stroke(pen, dark_brass, 3.4)
  stroke(pen, brass, 1.7)
}
