// The changes that a tab has made to the gallery, and that the browser hasn't stored yet.
import ./card { Card, Id }
import ./gallery { Gallery }
import ./lamp { Lamp }

pub type Change = keep | remove | put_back(lamp: Lamp, older: Size)

// It has the latest change to each card, in the order that they were made. It holds no copy of
// the gallery, which would undo what other tabs have done since.
pub type Backlog { changes: Map<Id, Change> }

pub fn Backlog.new() -> Backlog {
  claim result.changes.is_empty()

  Backlog { changes: Map() }
}

pub fn Backlog.add(edit self, id: Id, change: Change) {
  claim every other: Id {
    @changes.get(other) == if other == id { some(change) } else { (old @changes).get(other) }
  }

  @changes.retain((other, _) => other != id)
  @changes[id] = change
}

// A change that has been stored is over, whichever tab stored it. If it were made again later, it
// could bring back a drawing that had been deleted since, or delete one that had been saved.
pub fn Backlog.drop_done(edit self, stored: Gallery) {
  claim every id, change in @changes { (old @changes).get(id) == change }
  claim every id, change in old @changes {
    @changes.has(id) == (stored.has(id) == (change == :remove))
  }

  @changes.retain((id, change) => stored.has(id) == (change == :remove))
}

pub fn Backlog.applied_to(self, stored: Gallery) -> Gallery {
  claim every id, change in @changes { result.has(id) == (change != :remove) }

  // Whatever other tabs have saved stays, and whatever they've deleted stays away.
  claim every id: Id { @changes.has(id) or result.has(id) == stored.has(id) }

  claim result.unreadable == stored.unreadable

  var gallery = copy stored
  for id, change in @changes {
    match change {
      :keep => gallery.keep(Card(id, id.first.lamp))
      :remove => gallery.remove(id)
      :put_back(lamp, older) => gallery.put_back(Card(id, lamp), older)
    }
  }

  gallery
}
