// The gallery that this tab shows, and storing it. rules/tab_gallery.stet has the steps.
import storage
import widgets/toasts
import ./play
import ./rules/card { Card }
import ./rules/drawing { Drawing }
import ./rules/gallery { Gallery }
import ./rules/lamp { Lamp }
import ./rules/tab_gallery { TabGallery }

var tab = TabGallery()

// A slot whose save has failed stops following other tabs. So `stored` is only ever read, and
// `saved` only ever set.
live stored =
  storage.slot("gallery", Gallery {}, from_text: gallery.from_text, on.outside_change: drop_done())

live saved =
  storage.slot("gallery", Gallery {}, from_text: gallery.from_text, to_text: gallery.to_text)

pub live in_storage = @stored.value
pub live shown = @tab.shown(@in_storage)
pub live has_unsaved_changes = @shown.cards != @in_storage.cards
pub live has_save_failed = @saved.has_failed

task report_unreadable {
  run while @stored.is_unreadable

  toasts.show("The drawings that this browser had saved couldn't be read.", kind: :warning)
}

// Stores this step's change, and any that failed before it, in the newest gallery.
fn store_after(step: fn()) {
  @stored.read_again()
  step()
  @saved.set(@shown)
  @stored.read_again()
  drop_done()
}

fn drop_done() { @tab.drop_done(@in_storage) }

pub fn save(drawing: Drawing) { store_after(() => @tab.save(drawing, @in_storage)) }

pub fn relight(card: Card, lamp: Lamp) {
  if lamp == card.lamp { return }

  if play.free_drawing == card.drawing() { play.set_parked_free_lamp(lamp) }
  store_after(() => @tab.relight(card, lamp))
}

pub action delete(card: Card) {
  overlap if running

  // This comes before storage is read again, so that even a frozen tab finds the card that it
  // shows.
  deletion = @tab.delete(card, @in_storage) else return
  store_after(() => {})
  if await toasts.show_with_button("The drawing was deleted.", "Keep it") {
    store_after(() => @tab.take_back(deletion, @in_storage))
  } else {
    @tab.let_stand(deletion)
  }
}
