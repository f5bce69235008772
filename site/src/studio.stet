// Free drawing: the swings that are layered on the glass, and the gallery that they're saved in.
import router
import storage
import widgets/toasts
import ./play
import ./rules/backlog { Backlog }
import ./rules/card { Card }
import ./rules/drawing { Drawing }
import ./rules/gallery { Gallery }
import ./rules/lamp { Lamp }
import ./rules/wall { Deletion, Wall }

var backlog = Backlog()
var wall = Wall()

// A slot whose save has failed stops following other tabs. So `stored` is only ever read, and
// `saved` only ever set.
live stored =
  storage.slot("gallery", Gallery {}, from_text: gallery.from_text, on.outside_change: drop_done())

live saved =
  storage.slot("gallery", Gallery {}, from_text: gallery.from_text, to_text: gallery.to_text)

live shown = @backlog.applied_to(@stored.value)
pub live cards = @shown.cards
pub live unreadable_count = @shown.unreadable.size
pub live has_unsaved_changes = @cards != @stored.value.cards

// A swing that's under way isn't part of the drawing until it ends.
live current = Drawing { swings: play.bench.done, lamp: play.lamp }

pub live is_blank = play.bench.sand.in_funnel == play.bench.sand.total
pub live is_saved = not play.is_swinging and @shown.shows(@current) and not @saved.has_failed
pub live can_save = not (@is_blank or play.is_swinging or @is_saved)

// The gallery also shows the backlog, but only a drawing that the browser has kept is called saved.
tested claim if @is_saved { @stored.value.shows(@current) }

// The count of releases when a drawing was last finished or opened. Nothing saves itself until
// there has been another, or a drawing would come back after being deleted.
var releases_seen = 0

task save_when_finished {
  run while play.mode == :free and play.bench.is_empty()

  if @releases_seen != play.free_releases { save() }
  @releases_seen = play.free_releases
}

task report_unreadable {
  run while @stored.is_unreadable

  toasts.show("The drawings that this browser had saved couldn't be read.", kind: :warning)
}

live has_unsaved_table =
  play.free_drawing is some(drawn) and not drawn.swings.is_empty() and not @shown.shows(drawn)

task ask_before_leaving {
  run while @has_unsaved_table or @has_unsaved_changes

  await router.ask_before_leaving("Leave without saving your drawing?")
}

// Stores this change, and any that failed before it, in the newest gallery.
fn change_gallery(note_change: fn()) {
  @stored.read_again()
  note_change()
  @saved.set(@shown)
  @stored.read_again()
  drop_done()
}

fn drop_done() { @backlog.drop_done(@stored.value) }

pub fn save() { change_gallery(() => @backlog.save(@current, @stored.value)) }

pub fn relight(card: Card, lamp: Lamp) {
  if lamp == card.lamp { return }

  if play.free_drawing == card.drawing() { play.set_parked_free_lamp(lamp) }
  change_gallery(() => @backlog.relight(card.id(), lamp))
}

pub action delete(card: Card) {
  overlap if running

  deletion = @wall.take_down(card, @shown) else return
  change_gallery(() => @backlog.add(card.id(), :remove))
  if await toasts.show_with_button("The drawing was deleted.", "Keep it") {
    change_gallery(() => take_back(deletion))
  } else {
    @wall.close(deletion)
  }
}

fn take_back(deletion: Deletion) {
  back = @wall.take_back(deletion, @shown, @stored.value) else return
  @backlog.add(back.card.id(), :put_back(back.card.lamp, back.older))
}

pub fn sweep() {
  set_aside(notice: "The sand is back in the funnel.")
  play.start_over(play.aim)
}

// Pours a drawing again on the free table, in place of whatever is there.
pub fn open(drawing: Drawing) {
  play.switch_to(:free)
  set_aside()
  @releases_seen = play.free_releases
  play.load(drawing)
}

// Call this before the glass is cleared. It offers a way back, unless nothing would be lost.
pub fn set_aside(notice: Str = "Your unsaved drawing was swept away.") {
  // The player's own swing ends here, but a drawing that's being poured again is kept whole.
  if @releases_seen == play.free_releases { play.skip() } else { play.stop() }
  if @can_save { offer_to_restore(@current, notice) }
}

action offer_to_restore(drawing: Drawing, notice: Text) {
  overlap if running

  if await toasts.show_with_button(notice, "Put it back") {
    open(drawing)
    play.skip()
  }
}
