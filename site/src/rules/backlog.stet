// The changes that a tab has made to the gallery, and that the browser hasn't stored yet. This is
// one part of a TabGallery (tab_gallery.stet).
import ./card { Card, Id }
import ./drawing { Drawing }
import ./gallery { Gallery }
import ./lamp { Lamp }

pub type Change = save | remove | put_back(lamp: Lamp, older: Set<Id>)

// It has the latest change to each card, in the order that they were made, and the latest lamp that
// was chosen for each. It holds no copy of the gallery, which would undo what other tabs have done
// since.
pub type Backlog { changes: Map<Id, Change>, lamps: Map<Id, Lamp> }

pub fn Backlog.new() -> Backlog {
  claim result.changes.is_empty() and result.lamps.is_empty()

  Backlog { changes: Map(), lamps: Map() }
}

pub fn Backlog.add(edit self, id: Id, change: Change) {
  claim every other: Id {
    @changes.get(other) == if other == id { some(change) } else { (old @changes).get(other) }
  }

  claim identical(@lamps, old @lamps)

  @changes.retain((other, _) => other != id)
  @changes[id] = change
}

pub fn Backlog.relight(edit self, id: Id, lamp: Lamp) {
  claim identical(@changes, old @changes)
  claim every other: Id {
    @lamps.get(other) == if other == id { some(lamp) } else { (old @lamps).get(other) }
  }

  @lamps[id] = lamp
}

// Saving a drawing that's waiting to be deleted calls that off. Any other takes a new id, or it
// would get that card's place.
pub fn Backlog.save(edit self, drawing: Drawing, stored: Gallery) {
  claim if @applied_to(stored) returns shown { shown.shows(drawing) }
  claim if (old self).applied_to(stored) returns before {
    if @applied_to(stored) returns after {
      every card in before.cards { after.has(card.id()) }
    }
  }

  lit_otherwise =
    stored.cards.filter(card => (@lamps.get(card.id()) else card.lamp) != drawing.lamp)
  id = @applied_to(stored).id_to_save(drawing, avoided: lit_otherwise.map(card => card.id()))
  @add(id, :save)
  @relight(id, drawing.lamp)
}

// A change that has been stored is over, whichever tab stored it. If it were made again later, it
// could bring back a drawing that had been deleted since, or delete one that had been saved.
pub fn Backlog.drop_done(edit self, stored: Gallery) {
  claim every id, change in @changes { (old @changes).get(id) == change }
  claim every id, change in old @changes {
    @changes.has(id) == (stored.has(id) == (change == :remove))
  }

  // A lamp waits until it's stored, unless its card is neither stored nor waiting to be.
  claim every id, lamp in @lamps { (old @lamps).get(id) == lamp }
  claim every id, lamp in old @lamps {
    @lamps.has(id)
      == if stored.has(id) {
        any card in stored.cards { card.id() == id and card.lamp != lamp }
      } else {
        @changes.has(id)
      }
  }

  @changes.retain((id, change) => stored.has(id) == (change == :remove))
  @lamps.retain((id, lamp) => if stored.has(id) {
    stored.cards.any(card => card.id() == id and card.lamp != lamp)
  } else {
    @changes.has(id)
  })
}

pub fn Backlog.applied_to(self, stored: Gallery) -> Gallery {
  claim every id, change in @changes { result.has(id) == (change != :remove) }

  // Whatever other tabs have saved stays, and whatever they've deleted stays away.
  claim every id: Id { @changes.has(id) or result.has(id) == stored.has(id) }

  claim result.unreadable == stored.unreadable

  // A chosen lamp goes to its own card, and every other stored card keeps the lamp that it has.
  claim every card in result.cards {
    if @lamps.get(card.id()) is some(lamp) {
      card.lamp == lamp
    } else {
      stored.cards.has(card) or not stored.has(card.id())
    }
  }

  // Lamps alone move no card and no grain.
  claim if @changes.is_empty() {
    result.cards.size == stored.cards.size and every at, card in result.cards {
      card.id() == stored.cards[at].id() and card.swings == stored.cards[at].swings
    }
  }

  var gallery = copy stored
  for id, change in @changes {
    invariant every card in gallery.cards { stored.cards.has(card) or not stored.has(card.id()) }
    invariant every card in stored.cards {
      gallery.cards.has(card) or (@changes.has(card.id()) and not _rest.has(card.id()))
    }

    match change {
      :save => gallery.add(Card(id, id.first.lamp))
      :remove => gallery.remove(id)
      :put_back(lamp, older) => gallery.put_back(Card(id, lamp), older)
    }
  }

  spec unlit = gallery.cards
  for id, lamp in @lamps {
    invariant gallery.cards.size == unlit.size
    invariant every at, card in gallery.cards {
      card.id() == unlit[at].id()
        and if @lamps.has(card.id()) and not _rest.has(card.id()) {
          @lamps.get(card.id()) == card.lamp
        } else {
          card == unlit[at]
        }
    }

    gallery.relight(id, lamp)
  }

  gallery
}
