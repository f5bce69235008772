import ./drawing { Drawing }

fn under(lamp: Lamp) -> Id { Id { first: Drawing { swings: [], lamp } } }

fn gallery_of(lamps: [Lamp]) -> Gallery {
  Gallery { cards: lamps.map(lamp => Card(under(lamp), lamp)) }
}

test "drawings that wait go first in their order, and one that's put back goes to its place" {
  var backlog = Backlog()
  backlog.add(under(:moon), :keep)
  backlog.add(under(:amber), :keep)
  backlog.add(under(:jade), :put_back(:jade, 0))
  backlog.add(under(:moon), :remove)
  backlog.add(under(:moon), :keep)
  expect backlog.applied_to(gallery_of([:rose])) == gallery_of([:moon, :amber, :rose, :jade])
}
