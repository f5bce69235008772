// The canvas. It's painted when something in it changes, and is otherwise left alone.
import browser
import ./hand
import ./paint/light_table { Plate }
import ./paint/scene { Scene }
import ./play
import ./quest
import ./rules/bench { Stamp }
import ./rules/lamp { Lamp }
import ./rules/layout

// A canvas comes back blank when the browser's graphics restart, and each does so in its own time.
var wipes = 0

// The glass is exposed again when any of these changes.
data Exposure { sand: Stamp, lamp: Lamp, wipes: Int }

live exposure = Exposure { sand: play.station.bench.stamp(), lamp: play.lamp, wipes: @wipes }

live grip = hand.held else hand.hovered

// The guide would only hide the sand that has been poured along it.
live is_aim_poured = play.station.bench.done.last()?.release == play.aim

live shown = Scene {
  lamp: play.lamp,
  readings: quest.readings,
  aim: play.aim,
  funnel: play.funnel,
  fullness: F64(play.station.bench.sand.in_funnel) / F64(play.station.bench.sand.total),
  swinging: play.station.bench.swing_under_way()?.release,
  shows_guide: play.can_aim and not @is_aim_poured,
  is_at_rest: play.can_aim and hand.held != :funnel,
  is_faint: play.station.bench.is_empty() and hand.held != :funnel,
  shows_scale: play.can_aim and @grip == :knot,
  zoom: (680.0 / @page_width).clamp(1.0, 1.7),
}

// The canvas's width on the page, and in the screen's own pixels.
var page_width = layout.width
var pixel_width = 0

fn keep_painted(canvas: HTMLCanvasElement) {
  pen = canvas.get_context("2d") else return
  ResizeObserver(_ => measure(canvas)).observe(canvas)
  measure(canvas)
  plate = Plate()
  canvas.on_contextrestored(_ => @wipes += 1)
  plate.canvas.on_contextrestored(_ => @wipes += 1)
  var exposed: Exposure? = none
  loop {
    if exposed != @exposure { plate.expose(play.station.bench.sand, play.lamp) }
    exposed = @exposure
    resize(canvas)
    (painted, width) = (@shown, @pixel_width)
    scene.paint(pen, painted, plate)
    await until @shown != painted or exposed != @exposure or @pixel_width != width
  }
}

fn measure(canvas: HTMLCanvasElement) {
  @page_width = max(F64(canvas.client_width), 1.0)
  @pixel_width = (@page_width * window.device_pixel_ratio).to_int_clamped(1, 2400)
}

// Setting a side wipes the canvas, even if it's unchanged.
fn resize(canvas: HTMLCanvasElement) {
  pixel_height = (F64(@pixel_width) * layout.height / layout.width).round().to_int_clamped()
  if canvas.width != @pixel_width { canvas.width = @pixel_width }
  if canvas.height != pixel_height { canvas.height = pixel_height }
}

pub view Stage() {
  <div class="stage" class.solved={quest.verdict == :solved} style.--glow={play.lamp.glow}>
    <canvas
      role="img"
      aria-label="The pendulum over its light table"
      class="grip-{@grip.name}"
      class.held={hand.held is not none}
      on.pointerdown={hand.press(event)}
      on.pointermove={hand.move(event)}
      on.pointerup={hand.lift(event)}
      on.pointerleave={hand.leave()}
      on.pointercancel={hand.lose(event)}
      on.mount={await keep_painted(element)}
    ></canvas>
  </div>
}
