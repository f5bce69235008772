// The gallery as one tab has it. Start here, since this joins the three parts:
//
// - A Gallery (gallery.stet) is a plain list of cards. One is stored, and all the tabs share it.
// - The Backlog (backlog.stet) has this tab's changes that aren't stored yet. The tab shows the
//   stored gallery with its backlog applied.
// - The Wall (wall.stet) remembers where this tab's deleted cards hung, for Keep it.
//
// Save, a bulb, Delete and Keep it each have a step here, which only adds to the backlog. After
// one, the caller tries to store `shown`, and passes whatever is then stored to `drop_done`. So a
// change that fails to be stored goes with the next. The page does that in collection.stet.
import ./backlog { Backlog }
import ./card { Card }
import ./drawing { Drawing }
import ./gallery { Gallery }
import ./lamp { Lamp }
import ./wall { Deletion, Wall }

pub type TabGallery { backlog: Backlog, wall: Wall }

pub fn TabGallery.new() -> TabGallery { TabGallery { backlog: Backlog(), wall: Wall() } }

// This copies the whole gallery, so the steps that need it take the one that the caller has.
pub fn TabGallery.shown(self, stored: Gallery) -> Gallery { @backlog.applied_to(stored) }

pub fn TabGallery.save(edit self, drawing: Drawing, stored: Gallery) {
  @backlog.save(drawing, stored)
}

pub fn TabGallery.relight(edit self, card: Card, lamp: Lamp) { @backlog.relight(card.id(), lamp) }

// It gives none if the card isn't shown. Otherwise the deletion has to end in `take_back` or
// `let_stand`.
pub fn TabGallery.delete(edit self, card: Card, shown: Gallery) -> Deletion? {
  deletion = try @wall.take_down(card, shown)
  @backlog.add(card.id(), :remove)
  deletion
}

// This is Keep it.
pub fn TabGallery.take_back(edit self, deletion: Deletion, shown: Gallery, stored: Gallery) {
  back = @wall.take_back(deletion, shown, stored) else return
  @backlog.add(back.card.id(), :put_back(back.card.lamp, back.older))
}

// Keep it is no longer on offer. This changes nothing that's shown or stored.
pub fn TabGallery.let_stand(edit self, deletion: Deletion) { @wall.close(deletion) }

// Forgets the changes that are now stored, whichever tab stored them.
pub fn TabGallery.drop_done(edit self, stored: Gallery) { @backlog.drop_done(stored) }
