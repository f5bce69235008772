// The gallery that this tab shows, and storing it. rules/tab_gallery.stet has the steps.
import widgets/toasts
import ./play
import ./rules/card { Card }
import ./rules/drawing { Drawing }
import ./rules/lamp { Lamp }
import ./rules/tab_gallery { TabGallery }
import ./saving

var tab = TabGallery()

pub live shown = @tab.shown(saving.gallery.stored)
pub live has_unsaved_changes = @shown.cards != saving.gallery.stored.cards

// Stores this step's change, and any that failed before it, in the newest gallery.
fn store_after(step: fn()) {
  saving.gallery.save(() => {
    step()

    // This is quicker than reading `shown`, which would also be compared and copied.
    @tab.shown(saving.gallery.stored)
  })

  drop_done()
}

// Call this whenever the stored gallery has changed.
pub fn drop_done() { @tab.drop_done(saving.gallery.stored) }

pub fn save(drawing: Drawing) { store_after(() => @tab.save(drawing, saving.gallery.stored)) }

pub fn relight(card: Card, lamp: Lamp) {
  if lamp == card.lamp { return }

  play.relight_free_table(card.drawing(), lamp)
  store_after(() => @tab.relight(card, lamp))
}

pub action delete(card: Card) {
  overlap if running

  // This step comes before storage is read again, so that a frozen tab still finds its card.
  deletion = @tab.delete(card, @shown) else return
  store_after(() => {})
  if await toasts.show_with_button("The drawing was deleted.", "Keep it") {
    store_after(() => @tab.take_back(deletion, @shown, saving.gallery.stored))
  } else {
    @tab.let_stand(deletion)
  }
}
