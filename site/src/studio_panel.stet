// What the panel offers for free drawing.
import icons { Icon }
import ./play
import ./rules/lamp { Lamp }
import ./studio

pub view StudioPanel() {
  <Heading/>
  <Lamps/>
  <Tools/>
}

view Heading() {
  <hgroup>
    <h2>"Free drawing"</h2>
    <p role="status">
      if play.station.bench.is_empty() {
        if studio.is_saved { "Finished and saved. " } else { "Finished. " }
        "The next release sweeps the glass, and starts a new drawing."
      } else {
        "Lay up to three whole swings over each other, or catch them early and fit in more."
      }
    </p>
  </hgroup>
}

view Lamps() {
  <div class="segmented lamps" role="group" aria-label="Lamp">
    for lamp in Lamp.all {
      <button aria-pressed={play.lamp == lamp} on.click={play.set_lamp(lamp)}>
        <span class="bulb" style.--glow={lamp.glow}></span>
        {lamp.label}
      </button>
    }
  </div>
}

view Tools() {
  <div class="tools">
    <button
      data-tip="Aim for the mirror image of this swing"
      on.click={play.set_aim(play.aim.mirrored())}
    >
      <Icon name={icons.arrow_left_right}/>
      "Mirror"
    </button>
    <button disabled={studio.is_blank} on.click={play.undo()}>
      <Icon name={icons.undo_2}/>
      "Undo"
    </button>
    <button disabled={studio.is_blank} on.click={studio.sweep()}>
      <Icon name={icons.paintbrush}/>
      "Sweep"
    </button>
    <button disabled={not studio.can_save} on.click={studio.save()}>
      <Icon name={if studio.is_saved { icons.check } else { icons.bookmark }}/>
      if studio.is_saved { "Saved" } else { "Save" }
    </button>
  </div>
}
