// Which puzzles someone has solved, and with how much help.
import json { Json, RawJson }
import ./levels { Number }
import ./release { Release }

// The hints give away a puzzle's release, a part at a time and in this order.
pub type Hint = knot | pull | flick

pub type Hints = Int where 0 <= it <= 3

pub fn with_hints(aim: Release, solution: Release, hints: Hints) -> Release {
  claim if hints == 3 { result == solution }

  // Each hint sets its own part and the earlier ones, and gives away nothing of the rest.
  claim result.knot == if hints >= 1 { solution.knot } else { aim.knot }
  spec pulled = if hints >= 2 { solution } else { aim }
  claim result.pull_x == pulled.pull_x and result.pull_y == pulled.pull_y
  claim if hints < 3 {
    result.flick_x == aim.flick_x and result.flick_y == aim.flick_y
  }

  match hints {
    0 => aim
    1 => Release { ..aim, knot: solution.knot }
    2 => Release { ..solution, flick_x: aim.flick_x, flick_y: aim.flick_y }
    else => solution
  }
}

pub type Standing = unsolved | helped | unaided

// `best` has the fewest hints that each solved puzzle took.
pub data Progress { best: Map<Int, Hints> = Map() }
pub Progress is Json

// A stored Progress, with its records still to be read.
data Entries { best: List<RawJson> = [] }
Entries is Json

// Passes over each record that can't be read. Returns none if the text can't be divided into them.
pub fn from_text(text: Str) -> Progress? {
  entries = try json.try_decode<Entries>(text)
  var found = Progress {}
  for entry in entries.best {
    (number, hints) = json.try_decode<(Int, Hints)>(entry.text()) else continue
    found.best[number] = min(hints, found.best.get(number) else hints)
  }

  found
}

pub fn Progress.record(edit self, number: Number, hints: Hints) {
  claim @best.get(number) is some(fewest) and fewest <= hints

  // Solving a puzzle never makes any record worse.
  claim every other, before in old @best { @best.get(other) is some(after) and after <= before }

  // Nor does it earn more than was done: no other puzzle changes, and hints aren't forgotten.
  claim every other: Int {
    other == number or @best.get(other) == (old @best).get(other)
  }

  claim @best.get(number) == hints or @best.get(number) == (old @best).get(number)

  @best[number] = min(hints, @best.get(number) else hints)
}

// Everything that either of two tabs knows.
pub fn Progress.merged(self, other: Progress) -> Progress {
  claim every number: Int {
    result.best.get(number) == better_of(@best.get(number), other.best.get(number))
  }

  var both = copy self
  for number, hints in other.best {
    both.best[number] = min(hints, both.best.get(number) else hints)
  }

  both
}

spec fn better_of(a: Hints?, b: Hints?) -> Hints? {
  first = a else return b
  second = b else return a
  if first <= second { a } else { b }
}

pub fn Progress.standing(self, number: Number) -> Standing {
  claim (result == :unsolved) == (not @best.has(number))
  claim (result == :unaided) == (@best.get(number) == 0)

  hints = @best.get(number) else return :unsolved
  if hints == 0 { :unaided } else { :helped }
}

pub fn Progress.first_unsolved(self, from: Number = 1) -> Number {
  claim result >= from and every passed in from..result { @best.has(passed) }
  claim not @best.has(result) or result == 1_000_000

  var number = from
  while @best.has(number) { number = Number.of(number + 1) else break }
  number
}
