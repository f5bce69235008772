// A puzzle's list of tries: the latest ten, and the best.
import ./bench { Bench, Swing, ends_as_poured, measure, poured }
import ./levels { Number }
import ./patch { Reading, read_all }
import ./puzzle { Puzzle }
import ./score { Percent, score_of }
import ./tries { Try }

const latest_count = 10

// A try, and what its aim gives. That's found by pouring it, so nothing stored can make it wrong.
pub type Row {
  puzzle: Puzzle,
  pub readonly attempt: Try,
  pub readonly readings: List<Reading>,
  pub readonly score: Percent,
}
  claim @readings == read_all(@puzzle.patches, poured(@attempt.aim()))
  claim @score == score_of(@readings)

// A row shows what the page will once its aim is released, after whatever was on the table, in
// frames of any lengths. It has 100% just if that solves the puzzle.
pub fn is_true_to_play(row: Row, take played: Bench, frames: [Size]) -> Bool {
  require played.sand.total == measure

  claim result

  release = row.attempt.aim()
  played.let_go(release, keeps_sand: false)
  for ticks in frames { played.advance(ticks) }

  played.finish()
  proof ends_as_poured(played, release)
  readings = read_all(row.puzzle.patches, played.sand)
  row.readings == readings
    and row.score == score_of(readings)
    and (row.score == 100) == (row.puzzle.judge(played) == :solved)
}

// Pouring is slow, so it's left out if one of the `known` rows has the answer.
pub fn Row.new(puzzle: Puzzle, attempt: Try, known: [Row]) -> Row {
  claim result.puzzle == puzzle and result.attempt == attempt

  aim = attempt.aim()
  if known.first_where(row => row.attempt.aim() == aim and row.puzzle == puzzle) is some(same) {
    return Row { ..same, attempt }
  }

  readings = read_all(puzzle.patches, poured(aim))
  Row { puzzle, attempt, readings, score: score_of(readings) }
}

// A row for each aim that has been tried on the puzzle with this number, with the newest first.
pub fn rows_for(all: [Try], number: Number, puzzle: Puzzle, known: [Row]) -> List<Row> {
  claim result.map(row => row.attempt) == tries.newest_first(all, number)
  claim every row in result { row.puzzle == puzzle }

  var rows = List<Row>()
  for attempt in tries.newest_first(all, number) { rows.push(Row(puzzle, attempt, known)) }
  rows
}

// The position of the highest score. The rows come newest first, so the first of equals wins.
pub fn find_best(rows: [Row]) -> Int? {
  claim (result is none) == rows.is_empty()
  claim if result is some(best) {
    0 <= best < rows.size
      and (every row in rows { row.score <= rows[best].score })
      and (every newer in 0..best { rows[newer].score < rows[best].score })
  }

  rows.find_max_by(row => row.score)
}

// Takes rows that come newest first, and drops those that aren't listed.
pub fn listed(rows: [Row]) -> List<Row> {
  claim if rows.size <= 10 { result == rows }
  claim if rows.size > 10 and find_best(rows) is some(best) {
    result == if best < 10 { rows[..10] } else { rows[..10] + [rows[best]] }
  }

  claim every kept in result { rows.has(kept) }

  // Whatever is dropped, something that's at least as good stays.
  claim every row in rows {
    any kept in result { kept.score >= row.score }
  }

  var kept = rows.first_items(latest_count).list()
  if find_best(rows) is some(best) and best >= latest_count { kept.push(rows[best]) }
  kept
}

// What's stored after a try: this puzzle's list, and every try on any other puzzle.
pub fn trimmed(all: [Try], number: Number, puzzle: Puzzle, known: [Row]) -> List<Try> {
  claim every kept in result { all.has(kept) }
  claim every given in all { given.puzzle == number or result.has(given) }

  // A try is only ever dropped for one on the same puzzle that's at least as good.
  claim every given in all {
    any kept in result {
      kept.puzzle == given.puzzle and score_for(puzzle, kept) >= score_for(puzzle, given)
    }
  }

  listed(rows_for(all, number, puzzle, known)).map(row => row.attempt)
    + all.filter(other => other.puzzle != number)
}

spec fn score_for(puzzle: Puzzle, attempt: Try) -> Int {
  score_of(read_all(puzzle.patches, poured(attempt.aim())))
}
