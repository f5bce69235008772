// Which puzzles someone has solved, and with how much help.
import json { Json, RawJson }
import ./levels { Number }
import ./release { Release }

// The hints give away a puzzle's release, a part at a time and in this order.
pub type Hint = knot | pull | flick

pub type Hints = Int where 0 <= it <= 3

pub fn with_hints(aim: Release, solution: Release, hints: Hints) -> Release {
  claim if hints == 3 { result == solution }

  // Each hint sets its own part and the earlier ones, and gives away nothing of the rest.
  claim result.knot == if hints >= 1 { solution.knot } else { aim.knot }
  spec pulled = if hints >= 2 { solution } else { aim }
  claim result.pull_x == pulled.pull_x and result.pull_y == pulled.pull_y
  claim if hints < 3 {
    result.flick_x == aim.flick_x and result.flick_y == aim.flick_y
  }

  match hints {
    0 => aim
    1 => Release { ..aim, knot: solution.knot }
    2 => Release { ..solution, flick_x: aim.flick_x, flick_y: aim.flick_y }
    else => solution
  }
}

// Whether the aim has all that this many hints set.
pub fn follows_hints(aim: Release, solution: Release, hints: Hints) -> Bool {
  spec has_knot = aim.knot == solution.knot
  spec has_pull = aim.pull_x == solution.pull_x and aim.pull_y == solution.pull_y
  claim if hints == 1 { result == has_knot }
  claim if hints == 2 { result == (has_knot and has_pull) }
  claim if hints == 3 { result == (aim == solution) }

  with_hints(aim, solution, hints) == aim
}

pub type Standing = unsolved | helped | unaided

// `best` has the fewest hints that each solved puzzle took, and `hinted` has the most that have
// ever been taken on each puzzle, solved or not.
pub data Progress { best: Map<Int, Hints> = Map(), hinted: Map<Int, Hints> = Map() }
pub Progress is Json

// A stored Progress, with its records still to be read.
data Entries { best: List<RawJson> = [], hinted: List<RawJson> = [] }
Entries is Json

// Passes over each record that can't be read. Returns none if the text can't be divided into them.
pub fn from_text(text: Str) -> Progress? {
  if json.try_decode<Progress>(text) is some(whole) { return whole }

  entries = try json.try_decode<Entries>(text)
  var found = Progress {}
  for (number, hints) in readable(entries.best) { keep_fewest(edit found.best, number, hints) }
  for (number, hints) in readable(entries.hinted) { keep_most(edit found.hinted, number, hints) }
  found
}

fn readable(entries: [RawJson]) -> List<(Int, Hints)> {
  entries.filter_map(entry => json.try_decode<(Int, Hints)>(entry.text()))
}

fn keep_fewest(edit counts: Map<Int, Hints>, number: Int, hints: Hints) {
  counts[number] = min(hints, counts.get(number) else hints)
}

fn keep_most(edit counts: Map<Int, Hints>, number: Int, hints: Hints) {
  counts[number] = max(hints, counts.get(number) else hints)
}

// The first version kept no `hinted`, but a puzzle that it recorded as helped has had its hints.
pub fn Progress.hints_taken(self, number: Int) -> Hints {
  claim (result > 0) == ((@hinted.get(number) else 0) > 0 or (@best.get(number) else 0) > 0)

  max(@hinted.get(number) else 0, @best.get(number) else 0)
}

pub fn Progress.note_hints(edit self, number: Number, hints: Hints) {
  claim @hints_taken(number) == max(hints, old @hints_taken(number))
  claim every other: Int {
    other == number or @hints_taken(other) == old @hints_taken(other)
  }

  // A hint neither solves a puzzle nor spoils a record.
  claim identical(@best, old @best)

  keep_most(edit @hinted, number, hints)
}

// `hints` is what had been taken when the funnel was let go.
pub fn Progress.record(edit self, number: Number, hints: Hints) {
  claim @best.get(number) is some(fewest) and fewest <= hints

  // Solving a puzzle never makes any record worse.
  claim every other, before in old @best { @best.get(other) is some(after) and after <= before }

  // Nor does it earn more than was done: no other puzzle changes, and hints aren't forgotten.
  claim every other: Int {
    other == number or @best.get(other) == (old @best).get(other)
  }

  claim @best.get(number) == hints or @best.get(number) == (old @best).get(number)
  claim identical(@hinted, old @hinted)

  keep_fewest(edit @best, number, hints)
}

// Everything that either of two tabs knows.
pub fn Progress.merged(self, other: Progress) -> Progress {
  claim every number: Int {
    result.best.get(number) == better_of(@best.get(number), other.best.get(number))
  }

  claim every number: Int {
    (result.hinted.get(number) else 0)
      == max(@hinted.get(number) else 0, other.hinted.get(number) else 0)
  }

  var both = copy self
  for number, hints in other.best { keep_fewest(edit both.best, number, hints) }
  for number, hints in other.hinted { keep_most(edit both.hinted, number, hints) }
  both
}

spec fn better_of(a: Hints?, b: Hints?) -> Hints? {
  first = a else return b
  second = b else return a
  if first <= second { a } else { b }
}

// Once a puzzle has had a hint in any tab, no later release can earn it a mark of unaided.
pub fn stays_helped(
  take hinting: Progress,
  other_tab: Progress,
  number: Number,
  hints: Hints,
) -> Bool {
  require hints > 0
    and hinting.standing(number) != :unaided
    and other_tab.standing(number) != :unaided

  claim result

  hinting.note_hints(number, hints)
  var solving = hinting.merged(other_tab)
  solving.record(number, solving.hints_taken(number))
  solving.standing(number) == :helped
}

pub fn Progress.standing(self, number: Number) -> Standing {
  claim (result == :unsolved) == (not @best.has(number))
  claim (result == :unaided) == (@best.get(number) == 0)

  hints = @best.get(number) else return :unsolved
  if hints == 0 { :unaided } else { :helped }
}

pub fn Progress.first_unsolved(self, from: Number = 1) -> Number {
  claim result >= from and every passed in from..result { @best.has(passed) }
  claim not @best.has(result) or result == 1_000_000

  var number = from
  while @best.has(number) { number = Number.of(number + 1) else break }
  number
}
