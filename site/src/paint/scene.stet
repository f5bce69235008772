// Puts the whole picture together.
import browser
import ../rules/lamp { Lamp }
import ../rules/layout
import ../rules/patch { Reading }
import ../rules/release { Release }
import ../rules/vector { Vector }
import ./light_table { Plate }
import ./marks
import ./patches
import ./rig

// All that the picture shows, apart from the sand on the glass.
pub data Scene {
  lamp: Lamp,
  readings: List<Reading>,
  aim: Release,
  funnel: Vector,
  fullness: F64,

  // The release that the funnel is swinging from, if it's swinging.
  swinging: Release?,
  is_at_rest: Bool,
  is_faint: Bool,
  shows_guide: Bool,
  shows_scale: Bool,

  // How much to enlarge the words.
  zoom: F64,
}

pub fn paint(pen: CanvasRenderingContext2D, scene: Scene, plate: Plate) {
  pen.reset()
  scale = F64(pen.canvas.width) / layout.width
  pen.scale(scale, scale)
  pen.translate(-layout.top_left.x, -layout.top_left.y)
  pen.line_cap = :round
  pen.line_join = :round

  rig.paint_gantry(pen)
  light_table.paint(pen, plate, scene.lamp)

  // A funnel at rest would hide any patch that's behind it, so then the patches go on top.
  if not scene.is_at_rest { patches.paint(pen, scene.readings, scene.zoom) }
  if scene.shows_guide { marks.paint_guide(pen, scene.aim) }
  if scene.swinging is not none { rig.paint_stream(pen, scene.funnel) }
  notch = (scene.swinging else scene.aim).knot
  pen.global_alpha = if scene.is_faint { 0.18 } else { 1.0 }
  rig.paint_cord(pen, notch, scene.funnel)
  rig.paint_funnel(pen, scene.funnel, scene.fullness)
  pen.global_alpha = 1
  rig.paint_knot(pen, notch, scene.funnel)
  if scene.is_at_rest {
    patches.paint(pen, scene.readings, scene.zoom)
    marks.paint_handles(pen, scene.aim, scene.zoom)
  }

  if scene.shows_scale { marks.paint_scale(pen, scene.zoom) }
}
