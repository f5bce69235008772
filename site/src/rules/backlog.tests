import ./lamp { Lamp }

fn under(lamp: Lamp) -> Drawing { Drawing { swings: [], lamp } }

test "drawings that wait go first in their order, and one that's put back goes to its place" {
  var backlog = Backlog()
  backlog.add(under(:moon), :keep)
  backlog.add(under(:amber), :keep)
  backlog.add(under(:jade), :put_back(0))
  backlog.add(under(:moon), :remove)
  backlog.add(under(:moon), :keep)
  expect backlog.applied_to(Gallery { drawings: [under(:rose)] }).drawings
    == [under(:moon), under(:amber), under(:rose), under(:jade)]
}
