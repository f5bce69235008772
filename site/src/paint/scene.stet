// Puts the whole picture together.
import browser
import ../rules/lamp { Lamp }
import ../rules/layout
import ../rules/release { Release }
import ../rules/vector { Vector }
import ./light_table { Plate }
import ./rig

// All that the picture shows, apart from the sand on the glass.
pub data Scene { lamp: Lamp, aim: Release, funnel: Vector, fullness: F64, is_pouring: Bool }

pub fn paint(pen: CanvasRenderingContext2D, scene: Scene, plate: Plate) {
  pen.reset()
  scale = F64(pen.canvas.width) / layout.width
  pen.scale(scale, scale)
  pen.translate(-layout.top_left.x, -layout.top_left.y)
  pen.line_cap = :round
  pen.line_join = :round

  rig.paint_gantry(pen)
  light_table.paint(pen, plate, scene.lamp)
  if scene.is_pouring { rig.paint_stream(pen, scene.funnel) }
  rig.paint_cord(pen, scene.aim.knot, scene.funnel)
  rig.paint_funnel(pen, scene.funnel, scene.fullness)
}
