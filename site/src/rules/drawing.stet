// A drawing is kept as the swings that made it, since pouring them again lays the very same grains.
import ./bench { Bench, Swing }
import ./lamp { Lamp }

// There's enough sand for this many whole swings, or for more that are caught early.
pub const measures = 3

pub data Drawing { swings: List<Swing>, lamp: Lamp }

// A bench with clean glass, and the drawing's swings lined up.
pub fn Drawing.lined_up(self) -> Bench {
  var bench = Bench(measures)
  for swing in @swings { bench.add(swing) }
  bench
}
