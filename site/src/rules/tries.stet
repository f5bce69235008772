// The releases on each puzzle whose funnel ran empty.
import json { Json, RawJson }
import ./knot { Knot }
import ./levels { Number }
import ./release { Flick, PullX, PullY, Release }

// `made` is the time, in milliseconds. No part has a default, as a Release's parts do, so a stored
// try that has lost one can't pass for another aim.
pub data Try {
  puzzle: Number,
  made: SafeInt,
  knot: Knot,
  pull_x: PullX,
  pull_y: PullY,
  flick_x: Flick,
  flick_y: Flick,
}

pub Try is Json

// Every puzzle's tries, as they're stored.
pub data Stored { tries: List<Try> }
pub Stored is Json

// The same, with each try still to be read.
data Entries { tries: List<RawJson> }
Entries is Json

// Drops each try that can't be read. Returns none if the text can't be divided into tries.
pub fn from_text(text: Str) -> Stored? {
  if json.try_decode<Stored>(text) is some(whole) { return whole }

  entries = try json.try_decode<Entries>(text)
  Stored { tries: entries.tries.filter_map(entry => json.try_decode<Try>(entry.text())) }
}

// It's dated no earlier than the puzzle's other tries, so it's the newest whatever the clock says.
pub fn Try.new(puzzle: Number, aim: Release, now: Moment, others: [Try]) -> Try {
  claim result.puzzle == puzzle and result.aim() == aim and result.made >= now.ms()
  claim every other in others { other.puzzle != puzzle or other.made <= result.made }

  var made = now.ms()
  for other in others {
    if other.puzzle == puzzle { made = max(made, other.made) }
  }

  Release { knot: notch, pull_x, pull_y, flick_x, flick_y } = aim
  Try { puzzle, made, knot: notch, pull_x, pull_y, flick_x, flick_y }
}

pub fn Try.aim(self) -> Release {
  Release { knot: @knot, pull_x: @pull_x, pull_y: @pull_y, flick_x: @flick_x, flick_y: @flick_y }
}

// The newest try of each aim on a puzzle, with the newest first. Tries of one time keep their
// order.
pub fn newest_first(all: [Try], puzzle: Number) -> List<Try> {
  claim every kept in result { kept.puzzle == puzzle and all.has(kept) }
  claim every given in all {
    given.puzzle != puzzle
      or any kept in result { kept.aim() == given.aim() and kept.made >= given.made }
  }

  claim every later in 0..result.size {
    every earlier in 0..later {
      result[earlier].made >= result[later].made and result[earlier].aim() != result[later].aim()
    }
  }

  sorted = all.filter(one => one.puzzle == puzzle).sorted_by(one => -one.made)
  var found = List<Try>()
  for at, next in sorted {
    invariant every kept in found { sorted[..at].has(kept) }

    if not found.any(newer => newer.aim() == next.aim()) { found.push(next) }
  }

  found
}
