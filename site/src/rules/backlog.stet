// The changes that a tab has made to the gallery, and that the browser hasn't stored yet.
import ./drawing { Drawing }
import ./gallery { Gallery }

pub type Change = keep | remove | put_back(older: Size)

// It has the latest change to each drawing, in the order that they were made. It holds no copy of
// the gallery, which would undo what other tabs have done since.
pub type Backlog { changes: Map<Drawing, Change> }

pub fn Backlog.new() -> Backlog {
  claim result.changes.is_empty()

  Backlog { changes: Map() }
}

pub fn Backlog.add(edit self, drawing: Drawing, change: Change) {
  claim every other: Drawing {
    @changes.get(other) == if other == drawing { some(change) } else { (old @changes).get(other) }
  }

  @changes.retain((other, _) => other != drawing)
  @changes[drawing] = change
}

// A change that has been stored is over, whichever tab stored it. If it were made again later, it
// could bring back a drawing that had been deleted since, or delete one that had been saved.
pub fn Backlog.drop_done(edit self, stored: Gallery) {
  claim every drawing, change in @changes { (old @changes).get(drawing) == change }
  claim every drawing, change in old @changes {
    @changes.has(drawing) == (stored.drawings.has(drawing) == (change == :remove))
  }

  @changes.retain((drawing, change) => stored.drawings.has(drawing) == (change == :remove))
}

pub fn Backlog.applied_to(self, stored: Gallery) -> Gallery {
  claim every drawing, change in @changes { result.drawings.has(drawing) == (change != :remove) }

  // Whatever other tabs have saved stays, and whatever they've deleted stays away.
  claim every drawing: Drawing {
    @changes.has(drawing) or result.drawings.has(drawing) == stored.drawings.has(drawing)
  }

  claim result.unreadable == stored.unreadable

  var gallery = copy stored
  for drawing, change in @changes {
    match change {
      :keep => gallery.keep(drawing)
      :remove => gallery.remove(drawing)
      :put_back(older) => gallery.put_back(drawing, older)
    }
  }

  gallery
}
