// Free drawing: whether the drawing on the free table is saved, and not losing it if it isn't.
import router
import widgets/toasts
import ./collection
import ./play
import ./rules/drawing { Drawing }
import ./saving

// A swing that's under way isn't part of the drawing until it ends.
live current = Drawing { swings: play.station.bench.done, lamp: play.lamp }

pub live is_blank = play.station.bench.sand.in_funnel == play.station.bench.sand.total

pub live is_saved =
  not play.is_swinging and collection.shown.shows(@current) and not saving.gallery.has_failed

pub live can_save = not (@is_blank or play.is_swinging or @is_saved)

// The gallery also shows the backlog, but only a drawing that the browser has kept is called saved.
tested claim if @is_saved { saving.gallery.stored.shows(@current) }

live has_unsaved_table = play.free_drawing is some(drawn)
  and not drawn.swings.is_empty()
  and not collection.shown.shows(drawn)

// One question covers the drawing on the table, and any that wait in the gallery.
task ask_before_leaving {
  run while @has_unsaved_table or collection.has_unsaved_changes

  await router.ask_before_leaving("Leave without saving your drawing?")
}

pub fn save() { collection.save(@current) }

pub fn sweep() {
  set_aside(notice: "The sand is back in the funnel.")
  play.start_over(play.aim)
}

// Pours a drawing again on the free table, in place of whatever is there.
pub fn open(drawing: Drawing) {
  play.switch_to(:free)
  set_aside()
  play.load(drawing)
}

// Call this before the glass is cleared. It offers a way back, unless nothing would be lost.
pub fn set_aside(notice: Str = "Your unsaved drawing was swept away.") {
  // The player's own swing ends here, but a drawing that's being poured again is kept whole.
  if play.station.is_replay { play.skip() } else { play.stop() }
  if @can_save { offer_to_restore(@current, notice) }
}

action offer_to_restore(drawing: Drawing, notice: Text) {
  overlap if running

  if await toasts.show_with_button(notice, "Put it back") {
    open(drawing)
    play.skip()
  }
}
