import random
import ./bench { Swing }
import ./release { Release }

// This stands in for the browser's storage and for the toasts. The deletions are those on offer,
// with the oldest first.
data Tab {
  gallery: TabGallery = TabGallery(),
  stored: Gallery = Gallery {},
  deletions: List<Deletion> = [],
  is_full: Bool = false,
}

fn Tab.shown(self) -> Gallery { @gallery.shown(@stored) }

fn Tab.lamps(self) -> List<Lamp> { @shown().cards.map(card => card.lamp) }

fn Tab.store(edit self) {
  if not @is_full { @stored = @shown() }
  @gallery.drop_done(@stored)
}

fn drawn(lamp: Lamp, is_long: Bool = false) -> Drawing {
  Drawing { swings: [Swing { release: Release {}, ticks: if is_long { 2 } else { 1 } }], lamp }
}

fn Tab.save(edit self, drawing: Drawing) {
  @gallery.save(drawing, @stored)
  @store()
}

fn Tab.relight(edit self, at: Int, lamp: Lamp) {
  @gallery.relight(@shown().cards[at], lamp)
  @store()
}

fn Tab.delete(edit self, at: Int) {
  shown = @shown()
  @deletions.push(@gallery.delete(shown.cards[at], shown) else panic("it's shown"))
  @store()
}

fn Tab.keep_it(edit self, offer: Int) {
  @gallery.take_back(@deletions.remove(offer), @shown(), @stored)
  @store()
}

// The lamps are given from the top.
fn tab_with(lamps: [Lamp]) -> Tab {
  var tab = Tab {}
  for lamp in reverse lamps { tab.save(drawn(lamp)) }
  tab
}

test "a drawing that's deleted and saved again and again comes back once" {
  var tab = tab_with([:rose, :moon])
  tab.relight(1, each(Lamp.moon, Lamp.jade))
  lamp = tab.lamps()[1]
  tab.delete(1)
  for _ in 0..2 {
    tab.save(drawn(lamp))
    tab.delete(0)
  }

  for offer in [each(0..3), each(0..2), 0] {
    tab.keep_it(offer)
    expect tab.lamps().size == 2 and tab.lamps().has(lamp)
  }
}

test "saving a drawing again stands for just one of two look-alikes" {
  var tab = tab_with([:jade, :rose, :amber])
  tab.relight(2, :jade)
  for at in [0, 1] { tab.delete(at) }
  tab.save(drawn(:jade))
  (first, last) = each((0, [Lamp.jade, :rose, :jade]), (1, [Lamp.jade, :jade, :rose]))
  tab.keep_it(first)
  expect tab.lamps() == [:jade, :rose]
  tab.keep_it(0)
  expect tab.lamps() == last
}

test "a card that's only given a deleted one's lamp doesn't stand for it" {
  var tab = tab_with([:amber])
  tab.delete(0)
  tab.save(drawn(:jade))
  tab.relight(0, :amber)
  tab.keep_it(0)
  expect tab.lamps() == [:amber, :amber]
}

test "a drawing that's saved again and relit is a card of its own from then on" {
  var tab = tab_with([:rose, :amber])
  tab.delete(1)
  tab.save(drawn(:amber))
  tab.relight(0, :jade)
  tab.keep_it(0)
  expect tab.lamps() == [:jade, :rose, :amber]
  tab.relight(0, :amber)
  tab.delete(each(0, 2))
  tab.keep_it(0)
  expect tab.lamps() == [:amber, :rose, :amber]
}

test "after another tab's changes, a card goes ahead of the first older one that's left, or last" {
  var tab = tab_with([:jade, :rose, :moon, :amber])
  tab.delete(1)
  cases: [(List<Lamp>, List<Lamp>)] = [
    ([:jade, :amber], [:jade, :rose, :amber]),
    ([:moon], [:rose, :moon]),
    ([:jade], [:jade, :rose]),
  ]

  (left, expected) = each(cases)
  var other = tab_with(left)
  other.save(drawn(:amber, is_long: true))
  tab.stored = other.stored
  tab.keep_it(0)
  expect tab.lamps() == [Lamp.amber] + expected
}

// The model only hides a deleted card. One that's saved again has the deleted one's `family`.
data Kin { number: Int, family: Int, drawing: Drawing, is_hidden: Bool = false }

fn index_of(number: Int, model: [Kin]) -> Int {
  model.find_where(one => one.number == number) else panic("it's in the model")
}

test "a tab's gallery agrees with a list that only hides what's deleted" (seed: u32) {
  var rng = random.new(seed)
  var tab = Tab {}, model = List<Kin>(), offered = List<Int>()
  var maybe_waiting = List<Drawing>()
  for step in 0..120 {
    shown = model.filter(one => not one.is_hidden)
    drawing = drawn(Lamp.all[rng.below(3)], is_long: rng.below(3) == 0)
    tab.is_full = rng.below(4) > 0
    match rng.below(9) {
      0 | 1 => if not shown.any(one => one.drawing == drawing) {
        deleted = model.filter(one => one.drawing == drawing)
        family = deleted.first()?.family else step

        // The tests above have look-alikes that are saved again.
        if deleted.any(one => one.family != family) { continue }

        // A deletion that's still waiting would only be called off.
        if maybe_waiting.has(drawing) {
          tab.is_full = false
          tab.store()
          tab.is_full = rng.below(2) == 0
          maybe_waiting.clear()
        }

        tab.save(drawing)
        model.insert(0, Kin { number: step, family, drawing })
      }
      2 => if not shown.is_empty() {
        at = rng.below(shown.size)
        if model.count(one => one.family == shown[at].family) > 1 { continue }
        tab.relight(at, drawing.lamp)
        model[index_of(shown[at].number, model)].drawing.lamp = drawing.lamp
      }
      3..=5 => if not shown.is_empty() {
        at = rng.below(shown.size)
        tab.delete(at)
        model[index_of(shown[at].number, model)].is_hidden = true
        offered.push(shown[at].number)
        maybe_waiting.push(shown[at].drawing)
      }
      else => if not offered.is_empty() {
        offer = rng.below(offered.size)
        at = index_of(offered.remove(offer), model)
        is_kept = rng.below(6) > 0
        if is_kept {
          tab.keep_it(offer)
        } else {
          tab.gallery.let_stand(tab.deletions.remove(offer))
        }

        if is_kept and not shown.any(one => one.family == model[at].family) {
          model[at].is_hidden = false
        } else {
          model.remove(at)
        }
      }
    }

    expect tab.shown().cards.map(card => card.drawing())
      == model.filter(one => not one.is_hidden).map(one => one.drawing)
  }
}
