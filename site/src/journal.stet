// The tries that have been made, and the list of them for the puzzle that's being played.
import ./play
import ./quest
import ./rules/release { Release }
import ./rules/shortlist { Row }
import ./rules/tries { Try }

var all_tries = List<Try>()

// The rows that were last worked out, so that their aims needn't be poured again.
var known = List<Row>()

live scored =
  tries.newest_first(@all_tries, quest.number).map(attempt => Row(quest.puzzle, attempt, @known))

pub live rows = shortlist.listed(@scored)
pub live best: Row? = shortlist.find_best(@rows).map(index => @rows[index])

task remember_rows {
  run while play.mode == :puzzles
  restart on @scored

  @known = @scored
}

// Call this as a release on the puzzle runs its funnel empty.
pub fn note_try(aim: Release) {
  @all_tries.insert(0, Try(quest.number, aim, Clock.now(), @all_tries))
}
