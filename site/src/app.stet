import widgets/tabs
import widgets/toasts
import widgets/tooltips
import ./controls { AimSliders, KnotControl, SwingButtons, Tally }
import ./gallery_screen { GalleryScreen }
import ./intro { Intro }
import ./keys
import ./play { Mode }
import ./puzzle_panel { PuzzlePanel }
import ./quest
import ./sharing
import ./stage { Stage }
import ./studio_panel { StudioPanel }
import ./try_list { TryList }

task arrive {
  if not quest.record.best.is_empty() { play.switch_to(:puzzles) }
  sharing.open_linked_drawing()
}

view Page() {
  <div class="dark room" on.keydown={keys.press(event)}>
    <header>
      <h1>"The Leaking Sand Pendulum"</h1>
      <tabs.Tabs
        id="modes"
        aria-label="Modes"
        items={Mode.all}
        selected={play.mode}
        on.select={play.switch_to(value)}
      >
        view label(mode) { {mode.label} }
      </tabs.Tabs>
    </header>
    <main>
      <tabs.Panel id="modes">
        if play.mode == :gallery { <GalleryScreen/> } else { <Workshop/> }
      </tabs.Panel>
    </main>
    <toasts.ToastList/>
    <tooltips.Tooltips/>
  </div>
}

view Workshop() {
  <div class="workshop">
    <Stage/>
    <div class="beside">
      <aside class="panel" class.crowded={play.mode == :puzzles}>
        if play.mode == :intro {
          <Intro/>
          <keys.KeyList/>
        } else {
          if play.mode == :puzzles { <PuzzlePanel/> } else { <StudioPanel/> }
          <SwingButtons/>
          <KnotControl/>
          <AimSliders/>
        }
        <Tally/>
      </aside>
      if play.mode == :puzzles { <TryList/> }
    </div>
  </div>
}
