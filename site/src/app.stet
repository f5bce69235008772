import ./controls { AimSliders, KnotControl, SwingButtons, Tally }
import ./hand
import ./puzzle_panel
import ./stage { Stage }

view Page() {
  <div class="dark room" on.keydown.escape={hand.cancel()}>
    <header>
      <h1>"The Leaking Sand Pendulum"</h1>
    </header>
    <main class="workshop">
      <Stage/>
      <aside class="panel">
        <puzzle_panel.Picker/>
        <puzzle_panel.Heading/>
        <puzzle_panel.Patches/>
        <puzzle_panel.Outcome/>
        <SwingButtons/>
        <KnotControl/>
        <AimSliders/>
        <Tally/>
      </aside>
    </main>
  </div>
}
