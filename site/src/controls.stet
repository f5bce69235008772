// The controls that go with the pendulum, whatever is being drawn with it.
import icons { Icon }
import ./play
import ./rules/knot { Rhythm }
import ./rules/release { Release, max_flick, max_pull_x, max_pull_y }

pub view KnotControl() {
  <div class="knot">
    <label for="knot">"Knot"</label>
    <output for="knot">{knot.describe(play.aim.knot)}</output>
    <input
      id="knot"
      type="range"
      min="0"
      max={knot.lowest_notch}
      aria-valuetext={knot.describe(play.aim.knot)}
      value={play.aim.knot}
      on.input={play.set_aim(Release { ..play.aim, knot: value })}
    />
    <div class="segmented" role="group" aria-label="Rhythms">
      for rhythm in Rhythm.all {
        <button
          aria-pressed={play.aim.knot == rhythm.notch}
          on.click={play.set_aim(Release { ..play.aim, knot: rhythm.notch })}
        >
          {rhythm.label()}
        </button>
      }
    </div>
  </div>
}

// These do all that the pointer does, for the keyboard and for small changes.
pub view AimSliders() {
  <div class="sliders">
    <Slider
      label="Pull across"
      amount={play.aim.pull_x}
      most={max_pull_x}
      on.slide={play.set_aim(Release { ..play.aim, pull_x: value })}
    />
    <Slider
      label="Pull down"
      amount={play.aim.pull_y}
      most={max_pull_y}
      on.slide={play.set_aim(Release { ..play.aim, pull_y: value })}
    />
    <Slider
      label="Flick across"
      amount={play.aim.flick_x}
      most={max_flick}
      on.slide={play.set_aim(Release { ..play.aim, flick_x: value })}
    />
    <Slider
      label="Flick down"
      amount={play.aim.flick_y}
      most={max_flick}
      on.slide={play.set_aim(Release { ..play.aim, flick_y: value })}
    />
  </div>
}

view Slider(label: Str, amount: Int, most: Int, on.slide: Int) {
  <label>
    <span>{label}</span>
    <span class="number" aria-hidden="true">"{amount}"</span>
    <input
      type="range"
      aria-label={label}
      min={-most}
      max={most}
      value={amount}
      on.input={on.slide(value)}
    />
  </label>
}

// One button releases and then skips, so that it keeps the focus from one try to the next.
pub view SwingButtons() {
  // On a phone it may have been pressed while it was mostly under the table.
  fn press() {
    play.let_go_or_skip()
    if play.is_swinging { Window.scroll_into_view("release") }
  }

  <div class="swing-buttons">
    <button id="release" class="primary" on.click={press()}>
      if play.is_swinging {
        <Icon name={icons.skip_forward}/>
        "Skip to the end"
      } else {
        <Icon name={icons.play}/>
        "Release"
      }
    </button>
    <button disabled={not play.is_swinging} on.click={play.stop()}>
      <Icon name={icons.hand}/>
      "Catch"
    </button>
  </div>
}

// Accounts for every grain.
pub view Tally() {
  live places = [
    ("In the funnel", play.station.bench.sand.in_funnel),
    ("On the glass", play.station.bench.sand.on_glass),
    ("Off the edge", play.station.bench.sand.off_edge),
  ]

  <div class="tally">
    <div class="bar" aria-hidden="true">
      for i, (_, grains) in @places key i { <span style.flex-grow={grains}></span> }
    </div>
    <dl>
      for i, (name, grains) in @places key i {
        <div><dt>{name}</dt><dd>{grains.with_commas()}</dd></div>
      }
    </dl>
  </div>
}
