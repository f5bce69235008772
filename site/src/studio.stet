// Free drawing: the swings that are layered on the glass, and ways to take them back.
import widgets/toasts
import ./play
import ./rules/drawing { Drawing }

// A swing that's under way isn't part of the drawing until it ends.
pub live current = Drawing { swings: play.bench.done, lamp: play.lamp }

pub live is_blank = play.bench.sand.in_funnel == play.bench.sand.total

pub action sweep() {
  overlap if running

  play.stop()
  swept = @current
  play.start_over(play.aim)
  if await toasts.show_with_button("The sand is back in the funnel.", "Put it back") {
    play.switch_to(:free)
    play.load(swept)
    play.skip()
  }
}
