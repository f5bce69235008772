import ./controls { AimSliders, KnotControl, SwingButtons, Tally }
import ./hand
import ./stage { Stage }

view Page() {
  <div class="dark room" on.keydown.escape={hand.cancel()}>
    <header>
      <h1>"The Leaking Sand Pendulum"</h1>
    </header>
    <main class="workshop">
      <Stage/>
      <aside class="panel">
        <SwingButtons/>
        <KnotControl/>
        <AimSliders/>
        <Tally/>
      </aside>
    </main>
  </div>
}
