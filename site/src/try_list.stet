// The list of a puzzle's tries.
import ./journal
import ./not_saved_yet { NotSavedYet }
import ./play
import ./rules/release { Release }
import ./rules/score { Percent }

pub view TryList() {
  <section class="tries" aria-label="Tries">
    <h3>"Tries"</h3>
    if journal.has_unsaved { <NotSavedYet kind={:tries}/> }
    if journal.rows.is_empty() {
      <p class="muted">
        "Each release that empties the funnel is scored and kept here, so that you can bring it back."
      </p>
    } else {
      <ol>
        for row in journal.rows key row.attempt.aim() {
          is_best = row.attempt == journal.best?.attempt
          <Entry aim={row.attempt.aim()} score={row.score} is_best={is_best}/>
        }
      </ol>
    }
  </section>
}

view Entry(aim: Release, score: Percent, is_best: Bool) {
  live is_on_glass =
    play.station.bench.is_empty() and play.station.bench.done.last()?.release == aim

  <li class.best={is_best}>
    <button class="plain" aria-current={@is_on_glass} on.click={play.bring_back(aim)}>
      <span class="score">
        <strong>"{score}%"</strong>
        if is_best { <small>" best"</small> }
      </span>
      <span class="aim">
        <span>" knot {aim.knot}"</span>
        <span>" pull {aim.pull_x}, {aim.pull_y}"</span>
        <span>" flick {aim.flick_x}, {aim.flick_y}"</span>
      </span>
    </button>
  </li>
}
