// What the panel offers for free drawing.
import icons { Icon }
import ./play
import ./rules/lamp { Lamp }
import ./studio

pub view Heading() {
  <hgroup>
    <h2>"Free drawing"</h2>
    <p>
      "The funnel holds enough for three swings, one over another. "
      "Catch a swing early, and its sand is left for more."
    </p>
  </hgroup>
}

pub view Lamps() {
  <div class="segmented lamps" role="group" aria-label="Lamp">
    for lamp in Lamp.all {
      <button aria-pressed={play.lamp == lamp} on.click={play.set_lamp(lamp)}>
        <span class="bulb" style.--glow={lamp.glow}></span>
        {lamp.label}
      </button>
    }
  </div>
}

pub view Tools() {
  <div class="tools">
    <button disabled={studio.is_blank} on.click={play.undo()}>
      <Icon name={icons.undo_2}/>
      "Undo"
    </button>
    <button disabled={studio.is_blank} on.click={studio.sweep()}>
      <Icon name={icons.paintbrush}/>
      "Sweep"
    </button>
  </div>
}
