// The keyboard's shortcuts.
import widgets/shortcuts { Command }
import ./hand
import ./play
import ./rules/knot { Knot }
import ./rules/release { Release }

type Shortcut = release | stop | raise_knot | lower_knot

const commands: List<Command<Shortcut>> = [
  Command { id: :release, label: "Release, or skip to the end", keys: "r" },
  Command { id: :stop, label: "Catch the funnel", keys: "c" },
  Command { id: :raise_knot, label: "Raise the knot a notch", keys: "[" },
  Command { id: :lower_knot, label: "Lower the knot a notch", keys: "]" },
]

var listener = shortcuts.Listener()

pub fn press(event: KeyEvent) {
  if event.key == "Escape" { hand.cancel() }
  if play.mode is :intro | :gallery or hand.held is not none { return }

  shortcut = @listener.press(event, commands) else return
  match shortcut {
    :release => if not event.repeat { play.let_go_or_skip() }
    :stop => play.stop()
    :raise_knot => slide_knot(-1)
    :lower_knot => slide_knot(1)
  }
}

fn slide_knot(notches: Int) {
  notch = Knot.of(play.aim.knot + notches) else return
  play.set_aim(Release { ..play.aim, knot: notch })
}

pub view KeyList() {
  <details class="wide-only">
    <summary>"Keys for playing"</summary>
    <shortcuts.Sheet commands={commands}/>
  </details>
}
