fn under(lamp: Lamp) -> Id { Id { first: Drawing { swings: [], lamp } } }

fn gallery_of(lamps: [Lamp]) -> Gallery {
  Gallery { cards: lamps.map(lamp => Card(under(lamp), lamp)) }
}

test "drawings that wait go first in their order, and one that's put back goes to its place" {
  var backlog = Backlog()
  backlog.add(under(:moon), :save)
  backlog.add(under(:amber), :save)
  backlog.add(under(:jade), :put_back(:jade, Set()))
  backlog.add(under(:moon), :remove)
  backlog.add(under(:moon), :save)
  expect backlog.applied_to(gallery_of([:rose])) == gallery_of([:moon, :amber, :rose, :jade])
}

fn lamps_of(gallery: Gallery) -> List<Lamp> { gallery.cards.map(card => card.lamp) }

test "a card that's given its twin's lamp stays, and can be given its own again" {
  var backlog = Backlog()
  before = gallery_of([:jade, :rose, :amber])
  backlog.relight(under(:amber), :jade)
  stored = backlog.applied_to(before)
  expect lamps_of(stored) == [:jade, :rose, :jade]
  backlog.drop_done(stored)
  expect backlog == Backlog()
  backlog.relight(under(:amber), :amber)
  expect backlog.applied_to(stored) == before
}

test "a lamp waits with a card that isn't stored yet, but doesn't bring back a deleted one" {
  var backlog = Backlog()
  backlog.save(under(:amber).first, gallery_of([:rose]))
  backlog.relight(under(:amber), :moon)
  backlog.relight(under(:rose), :jade)
  backlog.drop_done(gallery_of([]))
  expect lamps_of(backlog.applied_to(gallery_of([]))) == [:moon]
  expect lamps_of(backlog.applied_to(gallery_of([:rose]))) == [:moon, :rose]
}

test "saving a relit drawing adds a card only under a lamp that it doesn't have now" {
  var backlog = Backlog()
  stored = Gallery { cards: [Card(under(:amber), :jade)] }
  backlog.save(under(:jade).first, stored)
  expect backlog.applied_to(stored) == stored
  backlog.save(under(:amber).first, stored)
  expect lamps_of(backlog.applied_to(stored)) == [:amber, :jade]
}

test "a drawing is saved under its own lamp, though a relit one is waiting to be deleted" {
  var backlog = Backlog()
  stored = Gallery { cards: [Card(under(:amber), :jade)] }
  backlog.add(under(:amber), :remove)
  backlog.save(under(:amber).first, stored)
  expect lamps_of(backlog.applied_to(stored)) == [:amber]
}
