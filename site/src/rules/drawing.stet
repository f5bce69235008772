// A drawing is kept as the swings that made it, since pouring them again lays the very same grains.
import json { Json }
import ./bench { Bench, Swing, Ticks, longest_swing, measure }
import ./knot { Knot }
import ./lamp { Lamp }
import ./release { Flick, PullX, PullY, Release }
import ./spout { grains_a_tick }

// There's enough sand for this many whole swings, or for more that are caught early.
pub const measures = 3

pub data Drawing { swings: List<Swing>, lamp: Lamp } where has_sand_for(swings)
pub Drawing is Json

pub fn has_sand_for(swings: [Swing]) -> Bool {
  swings.sum(swing => Int(swing.ticks)) <= measures * longest_swing
}

// A bench with clean glass, and the drawing's swings lined up.
pub fn Drawing.lined_up(self) -> Bench {
  claim result.plan() == @swings
  claim result.sand.total == measures * measure and result.sand.in_funnel == result.sand.total

  var bench = Bench(measures)
  bench.load(@swings)
  bench
}

// Whatever has been done on a free table, its swings make a drawing that pours the same sand.
pub fn pours_again(original: Bench, lamp: Lamp) -> Bool {
  require original.sand.total == measures * measure and not original.is_swinging()

  claim result

  if not has_sand_for(original.done) { return false }
  var again = Drawing { swings: original.done, lamp }.lined_up()
  again.finish()
  proof bench.swings_decide_the_sand(again, original)
  again.sand == original.sand
}

// The finished glass, with four bytes for each cell.
pub fn Drawing.picture(self) -> List<u8> {
  var bench = @lined_up(), pixels = List.filled(lamp.picture_size, u8(0))
  bench.finish()
  @lamp.shine(bench.sand, edit pixels)
  pixels
}

pub fn Drawing.caption(self) -> Text {
  grains = @swings.sum(swing => swing.ticks * grains_a_tick)
  "{@swings.size.with_noun("swing", "swings")}, {grains.with_commas()} grains"
}

// A short text that no other drawing has, such as "jade_60.310.0.0.240.2000".
pub fn Drawing.code(self) -> Text { "{@lamp.name}_{@swings.map(swing_code).join("_")}" }

fn swing_code(swing: Swing) -> Text {
  Release { knot: notch, pull_x, pull_y, flick_x, flick_y } = swing.release
  "{notch}.{pull_x}.{pull_y}.{flick_x}.{flick_y}.{swing.ticks}"
}

// A code may come from a link, and so may be anything.
pub fn from_code(code: Str) -> Drawing? {
  (lamp_name, rest) = code.cut('_')
  var swings = List<Swing>()
  for part in (try rest).split('_') { swings.push(try swing_from_code(part)) }
  if not has_sand_for(swings) { return none }
  Drawing { swings, lamp: try Lamp.from_name(lamp_name) }
}

fn swing_from_code(code: Str) -> Swing? {
  [notch, pull_x, pull_y, flick_x, flick_y, ticks] = code.split('.').list() else return none
  release = Release {
    knot: try Knot.of(try notch.to_int()),
    pull_x: try PullX.of(try pull_x.to_int()),
    pull_y: try PullY.of(try pull_y.to_int()),
    flick_x: try Flick.of(try flick_x.to_int()),
    flick_y: try Flick.of(try flick_y.to_int()),
  }

  Swing { release, ticks: try Ticks.of(try ticks.to_int()) }
}
