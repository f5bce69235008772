// How sand leaves the funnel. It runs at a steady rate, so it lies thickest where the funnel is
// slowest. Nothing here is random, so one release always lays the same grains in the same cells.
import ./glass { Cell }
import ./release { Release }
import ./sand { Sand }
import ./vector { Vector }

pub const grains_a_tick = 100

// Drops one tick's grains, spread evenly along the way that the spout goes in that tick.
pub fn leak(edit sand: Sand, release: Release, tick: Size) {
  proved require sand.in_funnel >= grains_a_tick
  claim sand.total == old sand.total and sand.in_funnel == old sand.in_funnel - grains_a_tick
  claim every place: Cell? {
    sand.grains_at(place)
      == (old sand).grains_at(place) + laid_in_tick(place, release, tick, old sand.in_funnel)
  }

  (start, step) = stride(release, tick)
  for grain in 0..grains_a_tick {
    invariant sand.total == old sand.total and sand.in_funnel == old sand.in_funnel - grain

    sand.drop_grain(landing(start, step, grain, sand.in_funnel))
  }
}

// The grains that one tick lays in a place, if the funnel has `in_funnel` grains as it begins.
pub spec fn laid_in_tick(place: Cell?, release: Release, tick: Int, in_funnel: Int) -> Int {
  opaque

  (some(now), some(first)) = (Size.of(tick), Size.of(in_funnel)) else return 0
  (start, step) = stride(release, now)
  range_list(0, grains_a_tick).count(grain => landing(start, step, grain, first - grain) == place)
}

// Where the spout is as a tick begins, and how far it goes from one grain to the next.
fn stride(release: Release, tick: Size) -> (Vector, Vector) {
  start = release.place_at(tick)
  (start, (release.place_at(tick + 1) - start) / F64(grains_a_tick))
}

// `grain` counts up from the start of the tick, and `number` counts down through the whole funnel.
fn landing(start: Vector, step: Vector, grain: Int, number: Int) -> Cell? {
  glass.cell_at(start + step * F64(grain) + bounce(number))
}

// How far a grain skips from where it hits the glass. The grain's number decides that.
fn bounce(grain: Int) -> Vector {
  noise = scramble(u32.wrap(grain))
  Vector { x: bell(noise & 0xffff), y: bell(noise >> 16) } * longest_bounce(grain)
}

// Most grains stay in the line, and the few that skip further give it a dusty edge.
fn longest_bounce(grain: Int) -> F64 {
  if grain % 61 == 0 { 16.0 } else if grain % 7 == 0 { 6.0 } else { 2.4 }
}

// Turns two bytes of noise into a number from -1 to 1, which is most often near 0.
fn bell(noise: u32) -> F64 { F64((noise & 0xff) + (noise >> 8)) / 255.0 - 1.0 }

// This is the last stage of MurmurHash3.
fn scramble(seed: u32) -> u32 {
  once = (seed ^ (seed >> 16)) *% 0x85ebca6b
  twice = (once ^ (once >> 13)) *% 0xc2b2ae35
  twice ^ (twice >> 16)
}
