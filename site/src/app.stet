import ./play
import ./stage { Stage }

view Page() {
  <main class="dark room">
    <Stage/>
    <aside class="panel">
      <button class="primary" on.click={play.let_go()}>"Release"</button>
    </aside>
  </main>
}
