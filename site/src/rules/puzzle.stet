// A puzzle is made backwards. A release is poured, and the patches are marked on what it drew.
import ./bench { Bench, Swing, ends_as_poured, longest_swing, measure, poured }
import ./glass { Spot }
import ./patch { Goal, Patch, are_all_met, read_all }
import ./release { Release }
import ./sand { Sand }
import ./spout
import ./survey

// A patch asks for this share of what the puzzle's own release laid there, so that a swing
// that's only close to it will do.
const asked_percent = 55

// A clear patch forgives a few grains that have bounced in.
pub const stray_grains = 50

pub type Puzzle { pub readonly solution: Release, pub readonly patches: List<Patch> }
  claim every patch in @patches { is_fair(patch, poured(@solution)) }
  // Without one, a swing could solve it by staying out of the way.
  claim any patch in @patches { patch.goal == :darken }

// The release that a puzzle was made from solves it.
pub proof fn is_solved_by_its_release(puzzle: Puzzle) {
  claim if are_all_met(puzzle.patches, poured(puzzle.solution)) returns is_solved { is_solved }
}

// It does so as the page plays it too: after whatever was on the table, in frames of any lengths,
// and whether the player waits for the end or skips to it.
pub fn is_solved_in_play(puzzle: Puzzle, take played: Bench, frames: [Size]) -> Bool {
  require played.sand.total == measure

  claim result

  played.let_go(puzzle.solution, keeps_sand: false)
  for at, ticks in frames {
    invariant played.sand.total == measure and played.plan() == [Swing { release: puzzle.solution }]
    invariant played.sand.in_funnel == max(measure - spout.grains_a_tick * frames[..at].sum(), 0)

    played.advance(ticks)
  }

  if frames.sum() < longest_swing { played.finish() }
  proof ends_as_poured(played, puzzle.solution)
  puzzle.judge(played) == :solved
}

// No puzzle is solved for nothing: each has a place where the player has to lay sand.
pub proof fn needs_sand(puzzle: Puzzle, sand: Sand) {
  require are_all_met(puzzle.patches, sand)

  claim any patch in puzzle.patches { sand.grains_in(patch.spot) >= 100 }
}

pub data NothingToDarken {}

// Marks from one to `dark` patches to darken, and up to `clear` to keep clear.
pub fn Puzzle.new(solution: Release, dark: Size, clear: Size) -> Puzzle {
  claim if succeeds { result.solution == solution }

  sand = poured(solution)
  var patches = List<Patch>()
  for (spot, goal) in survey.propose(sand, dark, clear, stray_grains) {
    if patch_that_fits(sand, spot, goal) is some(patch) { patches.push(patch) }
  }

  if not patches.any(patch => patch.goal == :darken) { fail NothingToDarken {} }
  Puzzle { solution, patches }
}

// A miss counts the patches that are too pale, and the clear ones that are spoiled.
pub type Verdict = untried | pouring | caught | missed(pale: Int, spoiled: Int) | solved

// Only an empty funnel is judged, since a clear patch can be spoiled by the very last swing.
pub fn Puzzle.judge(self, bench: Bench) -> Verdict {
  claim (result == :solved) == (bench.sand.in_funnel == 0 and are_all_met(@patches, bench.sand))
  claim (result is :missed(_, _)) == (bench.sand.in_funnel == 0 and result != :solved)
  claim (result == :pouring) == bench.is_swinging()
  claim (result == :untried)
    == (not bench.is_swinging() and bench.sand.in_funnel == bench.sand.total)
  claim if result is :missed(pale, spoiled) {
    pale == @patches.count(patch => is_too_pale(patch, bench.sand))
      and spoiled == @patches.count(patch => is_spoiled(patch, bench.sand))
  }

  if not bench.is_empty() {
    return if bench.is_swinging() {
      :pouring
    } else if bench.done.is_empty() {
      :untried
    } else {
      :caught
    }
  }

  if are_all_met(@patches, bench.sand) { return :solved }
  unmet = read_all(@patches, bench.sand).filter(reading => not reading.is_met())
  pale = unmet.count(reading => reading.patch.goal == :darken)
  :missed(pale, unmet.size - pale)
}

spec fn is_too_pale(patch: Patch, sand: Sand) -> Bool {
  patch.goal == :darken and sand.grains_in(patch.spot) < patch.limit
}

spec fn is_spoiled(patch: Patch, sand: Sand) -> Bool {
  patch.goal == :keep_clear and sand.grains_in(patch.spot) > patch.limit
}

// The survey only proposes places. This decides what a patch there may ask of the player.
fn patch_that_fits(sand: Sand, spot: Spot, goal: Goal) -> Patch? {
  claim if result is some(patch) { is_fair(patch, sand) }

  grains = sand.grains_in(spot)
  match goal {
    :darken => {
      hundreds = grains * asked_percent / 100 / 100
      if hundreds > 0 { Patch { spot, goal, limit: hundreds * 100 } } else { none }
    }
    :keep_clear => if grains <= stray_grains {
      Patch { spot, goal, limit: stray_grains }
    } else {
      none
    }
  }
}

// A dark patch asks for 55% of this sand's grains there, rounded down to a hundred. A clear one
// forgives 50. The numbers are the README's, so that a change to a constant above is noticed.
spec fn is_fair(patch: Patch, sand: Sand) -> Bool {
  (limit, grains) = (patch.limit, sand.grains_in(patch.spot))
  match patch.goal {
    :darken =>
      limit >= 100 and limit % 100 == 0 and 100 * limit <= 55 * grains < 100 * (limit + 100)
    :keep_clear => limit == 50 and grains <= 50
  }
}
