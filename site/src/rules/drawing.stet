// A drawing is kept as the swings that made it, since pouring them again lays the very same grains.
import json { Json }
import ./bench { Bench, Swing }
import ./lamp { Lamp }
import ./release { Release }
import ./spout { grains_a_tick }

// There's enough sand for this many whole swings, or for more that are caught early.
pub const measures = 3

pub data Drawing { swings: List<Swing>, lamp: Lamp }
pub Drawing is Json

// A bench with clean glass, and the drawing's swings lined up.
pub fn Drawing.lined_up(self) -> Bench {
  var bench = Bench(measures)
  for swing in @swings { bench.add(swing) }
  bench
}

// The finished glass, with four bytes for each cell.
pub fn Drawing.picture(self) -> List<u8> {
  var bench = @lined_up(), pixels = List.filled(lamp.picture_size, u8(0))
  bench.finish()
  @lamp.shine(bench.sand, edit pixels)
  pixels
}

pub fn Drawing.caption(self) -> Text {
  grains = @swings.sum(swing => swing.ticks * grains_a_tick)
  "{@swings.size.with_noun("swing", "swings")}, {grains.with_commas()} grains"
}

// A short text that no other drawing has, such as "jade_60.310.0.0.240.2000".
pub fn Drawing.code(self) -> Text { "{@lamp.name}_{@swings.map(swing_code).join("_")}" }

fn swing_code(swing: Swing) -> Text {
  Release { knot, pull_x, pull_y, flick_x, flick_y } = swing.release
  "{knot}.{pull_x}.{pull_y}.{flick_x}.{flick_y}.{swing.ticks}"
}
