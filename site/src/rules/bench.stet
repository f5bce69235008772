// A pendulum over its light table: the sand, the swings that have laid it, and any still to come.
import ./glass { Cell }
import ./release { Release }
import ./sand { Sand }
import ./spout { grains_a_tick, laid_in_tick }
import ./vector { Vector }

// A swing that isn't caught lasts this long, and pours one measure of sand.
pub const longest_swing = 2000
pub const measure = longest_swing * grains_a_tick

pub type Measures = Int where 1 <= it <= 3
pub type Ticks = Int where 1 <= it <= longest_swing

// A release, and how long the funnel swings before it's caught or its measure runs out.
pub data Swing { release: Release, ticks: Ticks = longest_swing }

pub type Bench {
  pub readonly sand: Sand,
  pub readonly done: List<Swing>,

  // The first of these is under way, and has gone on for `tick` ticks.
  coming: List<Swing>,
  tick: Size,
}
  claim if @coming.is_empty() { @tick == 0 } else { @tick < @coming[0].ticks }
  // It holds whole measures, so no odd grains are left over that a tick couldn't pour.
  claim @sand.total >= measure and @sand.total % measure == 0
  // The funnel has leaked at a steady rate while it swung, and at no other time.
  claim @sand.in_funnel == @sand.total - grains_a_tick * (@done.sum(ticks_of) + @tick)
  // It has enough left for the swings that are coming.
  claim grains_a_tick * (@coming.sum(ticks_of) - @tick) <= @sand.in_funnel
  // Each place has just the grains that the swings have laid there. So the sand depends on nothing
  // else, such as how time was cut into frames, or what has been caught, undone or swept.
  claim every place: Cell? {
    under_way = if @coming.is_empty() {
      0
    } else {
      laid_by_swing(place, @coming[0].release, @tick, left_after(@done, @sand.total))
    }

    @sand.grains_at(place) == laid_by_all(place, @done, @sand.total) + under_way
  }

fn ticks_of(swing: Swing) -> Int { swing.ticks }

spec fn left_after(swings: [Swing], total: Int) -> Int {
  total - grains_a_tick * swings.sum(ticks_of)
}

// The grains that a release lays in a place in so many ticks, from a funnel with `in_funnel` in it.
spec fn laid_by_swing(place: Cell?, release: Release, ticks: Int, in_funnel: Int) -> Int {
  range_list(0, ticks)
    .sum(tick => laid_in_tick(place, release, tick, in_funnel - grains_a_tick * tick))
}

// The grains that these swings lay in a place, one after another, from a full funnel.
spec fn laid_by_all(place: Cell?, swings: [Swing], total: Int) -> Int {
  last = swings.last() else return 0
  earlier = swings[..swings.size - 1]
  laid_by_all(place, earlier, total)
    + laid_by_swing(place, last.release, last.ticks, left_after(earlier, total))
}

// The swings that will have been made, if none is caught.
pub spec fn Bench.plan(self) -> [Swing] { @done + @coming }

// Two benches that have made the same swings have every grain in the same place.
pub proof fn swings_decide_the_sand(a: Bench, b: Bench) {
  require a.sand.total == b.sand.total and a.done == b.done
  require not a.is_swinging() and not b.is_swinging()

  claim a.sand == b.sand

  sand.is_known_by_its_places(a.sand, b.sand)
}

// This stands for a bench's sand, and is much quicker to compare.
pub type Stamp { done: List<Swing>, under_way: Swing?, total: Int, in_funnel: Int }

pub fn Bench.stamp(self) -> Stamp {
  Stamp { done: @done, under_way: @coming.first(), total: @sand.total, in_funnel: @sand.in_funnel }
}

pub proof fn stamp_decides_the_sand(a: Bench, b: Bench) {
  require a.stamp() == b.stamp()

  claim a.sand == b.sand

  sand.is_known_by_its_places(a.sand, b.sand)
}

// What will be left in the funnel after the swings that are coming.
spec fn spare_grains(bench: Bench) -> Int {
  bench.sand.in_funnel - grains_a_tick * (bench.coming.sum(ticks_of) - bench.tick)
}

pub fn Bench.new(measures: Measures) -> Bench {
  claim result.sand.total == measures * measure and result.sand.in_funnel == result.sand.total
  claim result.plan().is_empty()

  Bench { sand: Sand(measures * measure), done: [], coming: [], tick: 0 }
}

// The sand that a funnel with one measure in it lays, from this release until it's empty.
pub fn poured(release: Release) -> Sand {
  claim result.total == measure and result.in_funnel == 0
  claim every place: Cell? {
    result.grains_at(place) == laid_by_all(place, [Swing { release }], measure)
  }

  var bench = Bench(1)
  bench.add(Swing { release })
  bench.finish()
  bench.sand
}

// However a bench has come to the end of that one swing, it has that sand.
pub proof fn ends_as_poured(bench: Bench, release: Release) {
  require bench.sand.total == measure and bench.is_empty()
  require bench.plan() == [Swing { release }]

  claim if poured(release) returns whole { bench.sand == whole }

  prove not bench.is_swinging()

  if poured(release) returns whole { sand.is_known_by_its_places(bench.sand, whole) }
}

pub fn Bench.is_swinging(self) -> Bool { not @coming.is_empty() }

pub fn Bench.is_empty(self) -> Bool { @sand.in_funnel == 0 }

// The swings that have been made, and those that are coming.
pub fn Bench.all_swings(self) -> List<Swing> {
  claim result == @plan()

  @done + @coming
}

pub fn Bench.swing_under_way(self) -> Swing? { @coming.first() }

// Where the spout is, or none if the funnel isn't swinging.
pub fn Bench.spout(self) -> Vector? { (try @coming.first()).release.place_at(@tick) }

// Lines up a swing after any that are coming, for as much of it as there will be sand for.
pub fn Bench.add(edit self, swing: Swing) {
  claim identical(@sand, old @sand) and @done == old @done
  spec room = spare_grains(old self) / grains_a_tick
  claim if room == 0 { identical(self, old self) }
  claim if room > 0 {
    @plan() == (old self).plan() + [Swing { ..swing, ticks: min(swing.ticks, room) }]
  }

  spare_ticks = @sand.in_funnel / grains_a_tick - (@coming.sum(ticks_of) - @tick)
  ticks = Ticks.of(min(swing.ticks, spare_ticks)) else return
  @coming.push(Swing { ..swing, ticks })
}

// Catches any swing that's under way, and starts this one. An empty funnel is always refilled.
pub fn Bench.let_go(edit self, release: Release, keeps_sand: Bool) {
  claim @sand.total == old @sand.total and @swing_under_way()?.release == release
  claim if keeps_sand and not old @is_empty() {
    identical(@sand, old @sand)
  } else {
    @sand.in_funnel == @sand.total and @plan() == [Swing { release }]
  }

  // The new swing is the only one to come, and it's a whole one unless the sand runs out first.
  claim @tick == 0 and @coming.size == 1
  claim grains_a_tick * @coming[0].ticks == min(measure, @sand.in_funnel)
  claim if keeps_sand and not old @is_empty() and not old @is_swinging() { @done == old @done }

  @stop()
  if not keeps_sand or @is_empty() { @sweep() }
  @add(Swing { release })
}

pub fn Bench.advance(edit self, ticks: Size) {
  claim @sand.total == old @sand.total and @plan() == (old self).plan()
  claim @sand.in_funnel == max(old @sand.in_funnel - grains_a_tick * ticks, spare_grains(old self))
  claim @done.size >= old @done.size

  for passed in 0..ticks {
    invariant @sand.in_funnel == old @sand.in_funnel - grains_a_tick * passed

    if @coming.is_empty() { return }
    @step()
  }
}

// Skips to the end of the swings that are coming.
pub fn Bench.finish(edit self) {
  claim @sand.total == old @sand.total and not @is_swinging()
  claim @sand.in_funnel == spare_grains(old self)
  claim @done == (old self).plan()

  while @is_swinging() { @step() }
}

fn Bench.step(edit self) {
  proved require @is_swinging()
  claim @sand.total == old @sand.total and spare_grains(self) == spare_grains(old self)
  claim @plan() == (old self).plan() and @sand.in_funnel == old @sand.in_funnel - grains_a_tick
  claim @done.size >= old @done.size

  swing = @coming[0]
  spout.leak(edit @sand, swing.release, @tick)
  @tick += 1
  if @tick == swing.ticks {
    @done.push(@coming.remove(0))
    @tick = 0
  }
}

// Stops the funnel with a finger over its spout. What has been poured stays where it is.
pub fn Bench.stop(edit self) {
  claim identical(@sand, old @sand) and not @is_swinging()
  claim if old @tick == 0 { @done == old @done }
  claim if old @tick > 0 {
    @done == old @done + [Swing { ..old @coming[0], ticks: old @tick }]
  }

  if @coming.first() is some(swing) and Ticks.of(@tick) is some(ticks) {
    @done.push(Swing { ..swing, ticks })
  }

  @coming.clear()
  @tick = 0
}

// Returns every grain to the funnel.
pub fn Bench.sweep(edit self) {
  claim @sand.total == old @sand.total and @sand.in_funnel == @sand.total
  claim @plan().is_empty()

  self = Bench { sand: Sand(@sand.total), done: [], coming: [], tick: 0 }
}

// Sweeps the glass, and lines up these swings. None is cut short if there's sand for them all.
pub fn Bench.load(edit self, swings: [Swing]) {
  claim @sand.total == old @sand.total and @sand.in_funnel == @sand.total
  claim if left_after(swings, @sand.total) >= 0 { @plan() == swings }

  @sweep()
  for at, swing in swings {
    invariant @sand.total == old @sand.total and @sand.in_funnel == @sand.total
    invariant if left_after(swings, @sand.total) >= 0 { @plan() == swings[..at] }

    @add(swing)
  }
}

// Sweeps the glass, and makes one whole swing at once.
pub fn Bench.lay(edit self, release: Release) {
  claim @sand.total == old @sand.total and not @is_swinging() and @done == [Swing { release }]
  claim if @sand.total == measure and poured(release) returns whole { @sand == whole }

  @load([Swing { release }])
  @finish()
  if @sand.total == measure {
    proof ends_as_poured(self, release)
  }
}

// Returns the grains of the latest swing to the funnel, by pouring the others again.
pub fn Bench.undo(edit self) {
  claim @sand.total == old @sand.total and not @is_swinging()
  claim if old @is_swinging() or (old @done).is_empty() {
    @done == old @done
  } else {
    @done == (old @done)[..old @done.size - 1]
  }

  var kept = copy @done
  if not @is_swinging() { _ = kept.pop() }
  @load(kept)
  @finish()
}

// Undo puts every grain back where it was before the swing, however far the swing has gone.
pub fn is_undone(before: Bench, release: Release, ticks: Size) -> Bool {
  require not before.is_swinging() and not before.is_empty()

  claim result

  var bench = copy before
  bench.let_go(release, keeps_sand: true)
  bench.advance(ticks)
  bench.undo()
  proof swings_decide_the_sand(bench, before)
  bench == before
}
