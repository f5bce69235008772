// The wooden table, and the lit glass that's set into it.
import browser
import ../rules/glass
import ../rules/lamp { Lamp }
import ../rules/sand { Sand }
import ../rules/vector { Vector }
import ./colors
import ./shapes { box, fill, stroke }

const width = F64(glass.width)
const height = F64(glass.height)
const frame = 22.0

// A picture of the glass, with one pixel for each cell.
pub type Plate { pub readonly canvas: OffscreenCanvas, image: ImageData }

pub fn Plate.new() -> Plate {
  Plate {
    canvas: OffscreenCanvas(glass.width, glass.height),
    image: ImageData(glass.width, glass.height),
  }
}

pub fn Plate.expose(self, sand: Sand, lamp: Lamp) {
  @image.data.update((edit pixels) => lamp.shine(sand, edit pixels))
  if @canvas.get_context("2d") is some(pen) { pen.put_image_data(@image, 0, 0) }
}

pub fn paint(pen: CanvasRenderingContext2D, plate: Plate, lamp: Lamp) {
  (outer_width, outer_height) = (width + 2.0 * frame, height + 2.0 * frame)

  // The table's front edge shows below its top.
  box(pen, Vector { y: 16.0 }, outer_width, outer_height, 14.0)
  fill(pen, "#1d120b")
  box(pen, Vector {}, outer_width, outer_height, 14.0)
  fill(pen, colors.wood)
  stroke(pen, colors.wood_edge, 1.5)

  // The lamp's light spills onto the wood.
  for ring in 1..=12 {
    spill = F64(ring * ring) / 4.0
    box(pen, Vector {}, width + spill, height + spill, spill / 2.0)
    fill(pen, "{lamp.glow}0b")
  }

  pen.draw_image(plate.canvas, -width / 2.0, -height / 2.0)
}
