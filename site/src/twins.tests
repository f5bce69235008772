// Changing lamps loses no card, though some have the same swings and tabs change them together.
import random
import test_tabs { BrowserTab }
import ./helpers { bulb, captions, delete, lamps, open_gallery, open_page, says_save_failed }
import ./rules/lamp { Lamp }

with test_tabs

const swing = "_0.300.0.0.0.1"

test "a drawing that's given its twin's lamp keeps its card, its number and the focus" {
  tab = open_gallery(["jade{swing}", "rose_0.0.9.0.0.2", "amber{swing}"])
  tab.click(bulb(1, "Jade"))
  expect tab.is_focused(bulb(1, "Jade")) and lamps(tab) == ["Jade", "Rose", "Jade"]
  tab.reload()
  expect lamps(tab) == ["Jade", "Rose", "Jade"]
  (number, expected) = each((1, "Jade Rose Moon"), (3, "Moon Rose Jade"))
  tab.click(bulb(number, "Moon"))
  expect lamps(tab).join(" ") == expected
}

test "a frozen tab's choice doesn't bring back a drawing that has been deleted" {
  tab = open_gallery(["amber{swing}"])
  tab.store(:local, "gallery", `{"drawings":[]}`, is_heard: false)
  tab.click(bulb(1, "Jade"))
  expect lamps(tab).is_empty() and lamps(open_page()).is_empty()
}

// The model numbers the cards once and for all. A wish is for a card to have a lamp, or to go.
data Numbered { number: Int, lamp: Text }
type Wish = lit(Text) | gone

fn granted(wishes: Map<Int, Wish>, stored: [Numbered]) -> List<Numbered> {
  stored.filter_map(card => match wishes.get(card.number) else :lit(card.lamp) {
    :lit(lamp) => Numbered { ..card, lamp }
    :gone => none
  })
}

// Even cards have one drawing's swings, and odd cards have another's.
fn ticks_of(card: Numbered) -> Int { 1 + card.number % 2 }

fn expect_to_show(tab: BrowserTab, cards: [Numbered]) {
  expect lamps(tab) == cards.map(card => card.lamp)
  expect captions(tab) == cards.map(card => "1 swing, {ticks_of(card)}00 grains")
}

test "two tabs that relight and delete twins as room comes and goes agree with a plain list" {
  set_time_limit(5m)
  var rng = random.new(each(1, 2, 3))
  var stored = List.filled_by(6, number => Numbered { number, lamp: Lamp.all[number / 2].label })
  codes = stored.map(card => "{card.lamp.lower_ascii()}_0.300.0.0.0.{ticks_of(card)}")
  onlooker = open_gallery(codes)
  tabs = [open_page(), open_page()]
  for tab in tabs { tab.click("Gallery") }
  var wishes = List.filled(2, Map<Int, Wish>())
  for step in 1..=20 {
    (who, lamp, is_full) = (rng.below(2), Lamp.all[rng.below(4)].label, rng.below(2) == 0)
    (tab, shown) = (tabs[who], granted(wishes[who], stored))
    at = rng.below(shown.size)
    tab.set_storage_full(is_full)
    if step % 5 == 0 {
      delete(tab, at + 1)
      wishes[who][shown[at].number] = :gone
    } else {
      tab.click(bulb(shown.size - at, lamp))
      if lamp == shown[at].lamp { continue }
      wishes[who][shown[at].number] = :lit(lamp)
    }

    if not is_full { expect not says_save_failed(tab) }
    if not says_save_failed(tab) { stored = granted(wishes[who], stored) }

    // A wish is over once it has come true, or its card has gone.
    for edit left in wishes {
      left.retain((number, wish) => stored.any(it => it.number == number and wish != :lit(it.lamp)))
    }

    expect_to_show(onlooker, stored)
    for i, other in tabs { expect_to_show(other, granted(wishes[i], stored)) }
  }
}
