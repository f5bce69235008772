// The light under the glass, and how sand dims it.
import ./glass
import ./sand { Sand }

// Each has a number for red, green and blue.
data Channels { red: F64, green: F64, blue: F64 }

// Thin sand lets through more of one color than another, which gives each lamp its tint.
pub table Lamp | label: Str | glow: Literal {
  amber        | "Amber"    | "#ffb65c"
  moon         | "Moon"     | "#8fc1ff"
  rose         | "Rose"     | "#ff8fa8"
  jade         | "Jade"     | "#74dcae"
}

table absorption(lamp: Lamp) -> Channels {
  :amber => Channels { red: 0.62, green: 1.15, blue: 2.3 }
  :moon  => Channels { red: 1.9, green: 1.15, blue: 0.6 }
  :rose  => Channels { red: 0.6, green: 1.9, blue: 1.2 }
  :jade  => Channels { red: 1.9, green: 0.75, blue: 1.1 }
}

// Dimness is counted in steps. One grain adds a good many, and so does the edge of the glass.
const steps_a_grain = 130
const darkest_step = 4095
const depth_of_step = 0.0023
const steps_at_middle = 8
const steps_at_edge = 36.0

// The room's light keeps the thickest heap from being quite black.
const room_light = 14.0

pub const picture_size = glass.width * glass.height * 4

// Writes a red, green, blue and alpha byte for each cell of the glass, row by row.
pub fn Lamp.shine(self, sand: Sand, edit pixels: [u8]) {
  require pixels.size == picture_size

  Channels { red, green, blue } = absorption(self)
  (reds, greens, blues) = (ramp(red), ramp(green), ramp(blue))
  (across, down) = (falloff(glass.width), falloff(glass.height))
  var at = 0
  for row, cells in sand.rows {
    for column, grains in cells {
      step =
        min(steps_at_middle + across[column] + down[row] + grains * steps_a_grain, darkest_step)
      pixels[at] = reds[step]
      pixels[at + 1] = greens[step]
      pixels[at + 2] = blues[step]
      pixels[at + 3] = 255
      at += 4
    }
  }
}

// One channel's brightness at each step. Every step takes the same share of the light that's left.
fn ramp(absorbed: F64) -> List<u8> {
  List.filled_by(darkest_step + 1, step => {
    light = (-absorbed * depth_of_step * F64(step)).exp()
    u8((room_light + (255.0 - room_light) * light).to_int_clamped(0, 255))
  })
}

// The lamp is under the middle, so its light falls off toward each edge.
fn falloff(cells: Size) -> List<Int> {
  List.filled_by(cells, cell => {
    offset = 2.0 * F64(cell) / F64(cells) - 1.0
    (steps_at_edge * offset * offset).to_int_clamped(0, darkest_step)
  })
}
