import widgets/tabs
import widgets/toasts
import widgets/tooltips
import ./controls { AimSliders, KnotControl, SwingButtons, Tally }
import ./gallery_screen { GalleryScreen }
import ./hand
import ./play { Mode }
import ./puzzle_panel
import ./sharing
import ./stage { Stage }
import ./studio_panel

task arrive { sharing.open_linked_drawing() }

fn switch_to(mode: Mode) {
  hand.cancel()
  play.switch_to(mode)
}

view Page() {
  <div class="dark room" on.keydown.escape={hand.cancel()}>
    <header>
      <h1>"The Leaking Sand Pendulum"</h1>
      <tabs.Tabs
        id="modes"
        aria-label="Modes"
        items={Mode.all}
        selected={play.mode}
        on.select={switch_to(value)}
      >
        view label(mode) { {mode.label} }
      </tabs.Tabs>
    </header>
    <main>
      <tabs.Panel id="modes">
        if play.mode == :gallery { <GalleryScreen/> } else { <Workshop/> }
      </tabs.Panel>
    </main>
    <toasts.ToastList/>
    <tooltips.Tooltips/>
  </div>
}

view Workshop() {
  <div class="workshop">
    <Stage/>
    <aside class="panel">
      match play.mode {
        :puzzles => {
          <puzzle_panel.Picker/>
          <puzzle_panel.Heading/>
          <puzzle_panel.Patches/>
          <puzzle_panel.Outcome/>
        }
        :free | :gallery => {
          <studio_panel.Heading/>
          <studio_panel.Lamps/>
          <studio_panel.Tools/>
        }
      }
      <SwingButtons/>
      <KnotControl/>
      <AimSliders/>
      <Tally/>
    </aside>
  </div>
}
