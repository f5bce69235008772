// What the panel says about a puzzle.
import icons { Icon }
import ./journal
import ./not_saved_yet { NotSavedYet }
import ./paint/patches { letter }
import ./quest
import ./rules/knot
import ./rules/levels
import ./rules/patch { Reading }
import ./rules/progress { Hint, Standing }
import ./rules/puzzle { Verdict }

pub view PuzzlePanel() {
  <Picker/>
  <Heading/>
  <Patches/>
  <Outcome/>
  if quest.has_unsaved_solutions { <NotSavedYet kind={:solutions}/> }
  <LatestHint/>
}

view LatestHint() {
  words = quest.latest_hint.map(hint_words) else ""

  <p class="hint" role="status" data-words={words}>
    if quest.is_hint_followed { {words} }
  </p>
}

view Heading() {
  <hgroup>
    <h2><span class="muted">"{quest.number}. "</span>{quest.level.title}</h2>
    <p>{quest.level.advice}</p>
  </hgroup>
}

table standing_words(standing: Standing) -> Str {
  :unsolved => ""
  :helped   => ", solved with hints"
  :unaided  => ", solved"
}

view Picker() {
  <nav class="picker" aria-label="Puzzles">
    for number in 1..=levels.chosen.size {
      standing = quest.record.standing(number)
      <button
        class="plain {standing.name}"
        aria-label="Puzzle {number}{standing_words(standing)}"
        aria-current={number == quest.number}
        on.click={quest.open(number)}
      >
        "{number}"
      </button>
    }
    <button
      class="plain"
      aria-label="Wild puzzles"
      data-tip="Wild puzzles, made by chance"
      aria-current={quest.number > levels.chosen.size}
      on.click={quest.open_wild()}
    >
      <Icon name={icons.infinity}/>
    </button>
  </nav>
}

view Patches() {
  <div class="patches">
    <section aria-label="Darken">
      <h3>"Darken"</h3>
      <ul>
        for index, reading in quest.readings if reading.patch.goal == :darken key index {
          <Figure index={index} reading={reading} limit="of {reading.patch.limit.with_commas()}"/>
        }
      </ul>
    </section>
    <section aria-label="Keep clear">
      <h3>"Keep clear"</h3>
      <ul>
        for index, reading in quest.readings if reading.patch.goal == :keep_clear key index {
          <Figure index={index} reading={reading} limit="({reading.patch.limit} at most)"/>
        }
      </ul>
    </section>
  </div>
}

view Figure(index: Int, reading: Reading, limit: Str) {
  <li class={reading.patch.goal.name} class.met={reading.is_met()}>
    <span class="count">
      <b>{letter(index)}</b>
      " {reading.grains.with_commas()} "
      <span class="muted">{limit}</span>
      if reading.is_met() and reading.patch.goal == :darken { <Icon name={icons.check}/> }
      if not reading.is_met() and reading.patch.goal == :keep_clear { <Icon name={icons.x}/> }
    </span>
    if journal.gain(index) is some(gain) { <small class="gain">" {describe_gain(gain)}"</small> }
  </li>
}

fn describe_gain(gain: Int) -> Text {
  if gain == 0 { return "same as best" }

  "{gain.abs().with_commas()} {if gain > 0 { "more" } else { "fewer" }} than best"
}

fn say(verdict: Verdict) -> Text {
  match verdict {
    :untried => "Every release starts on clean glass."
    :pouring => "Pouring…"
    :caught => "Caught. Only an empty funnel counts."
    :solved => "Solved!"
    :missed(pale, spoiled) => {
      faults = [(pale, "too pale"), (spoiled, "spoiled")]
        .filter(((count, _)) => count > 0)
        .map(((count, fault)) => "{count.with_noun("patch", "patches")} {fault}")
      "Not yet: {faults.join(", ")}."
    }
  }
}

// A hint may find its part of the aim right already, so it says what it has done.
fn hint_words(hint: Hint) -> Text {
  match hint {
    :knot => "The knot is set: {knot.describe(quest.puzzle.solution.knot)}."
    :pull => "The knot and the ring are set. Only the flick is left."
    :flick => "That's the whole answer. Press Release."
  }
}

view Outcome() {
  live is_solved = quest.verdict == :solved

  <div class="outcome" class.solved={@is_solved}>
    <div role="status">
      if quest.final_score is some(score) { <strong>"{score}%"</strong> }
      <p>{say(quest.verdict)}</p>
    </div>
    if @is_solved {
      <button class="small" on.click={quest.open_next()}>
        "Next puzzle"
        <Icon name={icons.arrow_right}/>
      </button>
    } else {
      <button class="small ghost" on.click={quest.take_hint()}>
        <Icon name={icons.lightbulb}/>
        if quest.next_hint is some(hint) { "Hint: {hint.name}" } else { "Show again" }
      </button>
    }
  </div>
}
