// The first screen, where the pendulum draws by itself while the panel explains it.
import icons { Icon }
import ./play
import ./rules/bench { Swing }
import ./rules/drawing { Drawing }
import ./rules/lamp { Lamp }
import ./rules/release { Release }

// Each is poured, and then its mirror image is poured over it.
const showpieces: List<(Lamp, Release)> = [
  (:amber, Release { knot: 3, pull_x: -330, pull_y: 70, flick_x: 40, flick_y: 235 }),
  (:moon, Release { knot: 117, pull_x: 40, pull_y: 240, flick_x: 590, flick_y: 20 }),
  (:rose, Release { knot: 61, pull_x: -300, pull_y: 60, flick_x: 120, flick_y: 230 }),
  (:jade, Release { knot: 4, pull_x: -330, pull_y: 240 }),
]

// The first one starts well along, so that there's something to see at once.
const head_start = 2600

var shown_count = 0

task show_off {
  run while play.mode == :intro and not play.is_swinging

  is_still = Window.matches_media("(prefers-reduced-motion: reduce)")
  if @shown_count > 0 {
    if is_still { return }
    await sleep(5s)
  }

  (lamp, release) = showpieces[@shown_count % showpieces.size]
  play.load(Drawing { swings: [Swing { release }, Swing { release: release.mirrored() }], lamp })
  if is_still { play.skip() } else if @shown_count == 0 { play.advance(head_start) }
  @shown_count += 1
}

pub view Intro() {
  <hgroup>
    <h2>"Draw with a swing"</h2>
    <p>
      "A funnel on a Y-shaped cord swings at two rates at once, and weaves a figure. "
      "Its sand lies thickest where the funnel is slow."
    </p>
  </hgroup>
  <ol>
    <li>
      <b>"Slide the knot"</b>"The lower it is, the quicker the funnel goes from side to side."
    </li>
    <li><b>"Pull the funnel aside"</b>"The dots show how the swing will begin."</li>
    <li><b>"Let go with a flick"</b>"Or set the ring and its arrow, and press Release."</li>
  </ol>
  <p class="muted">
    "In a puzzle, one release has to darken the gray patches and miss the blue ones. "
    "There's always one that does."
  </p>
  <div class="ways-in">
    <button class="primary" on.click={play.switch_to(:puzzles)}>
      "Play the puzzles"
      <Icon name={icons.arrow_right}/>
    </button>
    <button on.click={play.switch_to(:free)}>"Draw freely"</button>
  </div>
}
