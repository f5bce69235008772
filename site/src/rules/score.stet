// How near some sand comes to solving a puzzle.
import ./patch { Reading }

pub type Percent = Int where 0 <= it <= 100

// The mean of the patches' scores, rounded down.
pub fn score_of(readings: [Reading]) -> Percent {
  require not readings.is_empty()

  claim never panics
  spec total = readings.sum(points_for)
  claim result * readings.size <= total < (result + 1) * readings.size

  // No patch that's unmet can hide behind the others, however near it comes.
  claim (result == 100) == every reading in readings { reading.is_met() }

  readings.sum(points_for) / readings.size
}

fn points_for(reading: Reading) -> Int {
  claim (result == 100) == reading.is_met()
  spec fewer = min(reading.grains, reading.patch.limit)
  spec more = max(reading.grains, reading.patch.limit)
  claim reading.is_met() or result * more <= 100 * fewer < (result + 1) * more

  (grains, limit) = (reading.grains, reading.patch.limit)
  if reading.is_met() { return 100 }

  match reading.patch.goal {
    :darken => 100 * grains / limit
    :keep_clear => 100 * limit / grains
  }
}
