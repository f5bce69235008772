// The tries that have been made, and the list of them for the puzzle that's being played.
import ./play
import ./quest
import ./rules/patch { Reading }
import ./rules/release { Release }
import ./rules/shortlist { Row }
import ./rules/tries { Stored, Try }
import ./saving

// This tab's tries that the browser hasn't stored yet, with the newest first.
var unsaved = List<Try>()

pub live has_unsaved = not @unsaved.is_empty()
live all_tries = @unsaved + saving.tries.stored.tries

// The rows that were last worked out, so that their aims needn't be poured again.
var known = List<Row>()

live scored = shortlist.rows_for(@all_tries, quest.number, quest.puzzle, @known)
pub live rows = shortlist.listed(@scored)
pub live best: Row? = shortlist.find_best(@rows).map(index => @rows[index])

// What the best try showed just before the latest one finished.
var best_before: List<Reading>? = none

// How many grains more a patch has than in that try, for as long as the latest one's sand lies
// there.
pub fn gain(index: Int) -> Int? {
  if quest.final_score is none { return none }

  quest.readings[index].grains - (try @best_before)[index].grains
}

pub fn stop_comparing() { @best_before = none }

task remember_rows {
  run while play.mode == :puzzles
  restart on @scored

  @known = @scored
}

// Call this as a release on the puzzle runs its funnel empty. It stores that try, and any that
// failed before it, with all that other tabs have stored.
pub fn note_try(aim: Release) {
  var kept = List<Try>()
  saving.tries.save(() => {
    @best_before = @best?.readings
    @unsaved.insert(0, Try(quest.number, aim, Clock.now(), @all_tries))
    @known = @scored
    kept = shortlist.trimmed(@all_tries, quest.number, quest.puzzle, @known)
    Stored { tries: kept }
  })

  if saving.tries.has_failed {
    @unsaved.retain(attempt => kept.has(attempt))
  } else {
    @unsaved.clear()
  }
}
