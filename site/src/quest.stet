// The puzzle that's being played, and the record of those that have been solved.
import router
import ./play
import ./rules/levels { Number }
import ./rules/patch { Reading, read_all }
import ./rules/progress { Hint, Hints, Progress, follows_hints, with_hints }
import ./rules/puzzle { Verdict }
import ./rules/score { Percent, score_of }
import ./saving

// Merging never makes a record worse, so a failed save needs no backlog. It's simply merged in.
pub live record = saving.progress.stored.merged(saving.progress.held)
pub live has_unsaved_solutions = @record.best != saving.progress.stored.best

pub var number: Number = @record.first_unsolved()

// The hints that have been shown since the puzzle was opened. The record has any earlier ones.
var hints: Hints = 0
var hints_before_release: Hints = 0

pub live level = levels.level(@number)
pub live puzzle = @level.puzzle()

// Sand that's poured in another mode has nothing to do with the puzzle.
live is_playing = play.mode == :puzzles

pub live readings: List<Reading> = if @is_playing {
  read_all(@puzzle.patches, play.station.bench.sand)
} else {
  []
}

pub live verdict: Verdict = if @is_playing { @puzzle.judge(play.station.bench) } else { :untried }

// Only an empty funnel is scored.
pub live final_score: Percent? = if @verdict is :solved | :missed(_, _) {
  score_of(@readings)
} else {
  none
}

pub live latest_hint = Hint.all.get(@hints - 1)
pub live is_hint_followed = follows_hints(play.aim, @puzzle.solution, @hints)
pub live next_hint = Hint.all.get(@hints)

pub fn open(chosen: Number) {
  @number = chosen
  @hints = 0
  play.start_over(levels.first_aim)
}

pub fn open_next() {
  open(@record.first_unsolved(from: Number.of(@number + 1) else 1))
}

pub fn open_wild() { open(@record.first_unsolved(from: levels.chosen.size + 1)) }

// Each hint also puts back the earlier ones, in case the aim has been moved since.
pub fn take_hint() {
  @hints = min(@hints + 1, 3)
  play.set_aim(with_hints(play.aim, @puzzle.solution, @hints))
  change_record(it => it.note_hints(@number, @hints))
}

// Call this as a puzzle's funnel is let go, since later hints can't have helped that swing.
pub fn note_release() {
  saving.progress.read_again()
  @hints_before_release = @record.hints_taken(@number)
}

// Call this as that swing runs the funnel empty. Sand that's on the glass for any other reason
// solves nothing.
pub fn note_solution() {
  if @verdict == :solved {
    change_record(it => it.record(@number, @hints_before_release))
  }
}

// Stores this change, and any that failed before it, with all that other tabs have stored.
fn change_record(make_change: fn(edit Progress)) {
  saving.progress.save(() => {
    var changed = copy @record
    make_change(edit changed)
    changed
  })
}

task ask_before_leaving {
  run while @has_unsaved_solutions

  await router.ask_before_leaving("Leave without saving your solutions?")
}

// Until a hint is stored, another tab or a reload would forget it, so it can't wait for a later
// save.
task store_hints {
  run while saving.progress.has_failed and @record.hinted != saving.progress.stored.hinted

  loop {
    await sleep(1s)
    change_record(_ => {})
  }
}
