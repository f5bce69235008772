// Tries outlast a reload and a failed save, and are the same in every tab.
import random
import test_tabs { BrowserTab, css, wait }
import ./helpers {
  aim_of, listed, near_miss, open_after_near_misses, open_page, open_puzzle, open_puzzles, pour,
  says_save_failed, scores, set_aim, solved, tally, usual_aim,
}

with test_tabs

test "tries outlast a reload, and the puzzle still opens on clean glass with the usual aim" {
  set_time_limit(2m)
  tab = open_after_near_misses()
  before = listed(tab)
  expect scores(tab) == ["90%", "98% best", "84%"]
  tab.reload()
  open_puzzle(tab, 1)
  expect listed(tab).is_empty()
  open_puzzle(tab, 12)
  expect listed(tab) == before
  expect tally(tab) == [200_000, 0, 0] and aim_of(tab) == usual_aim
}

test "a try that there was no room for is saved with the next, beside another tab's" {
  set_time_limit(2m)
  first = open_puzzles()
  first.set_storage_full(true)
  pour(first, near_miss)
  expect scores(first) == ["93% best"] and says_save_failed(first)
  expect first.is_visible("Some tries aren't saved yet.")
  first.set_storage_full(false)

  second = open_puzzles()
  pour(second, [0, 270, -90, 0, 0])
  expect scores(first) == ["67%", "93% best"] and scores(second) == ["67% best"]
  pour(first, [0, 200, -100, 0, 0])
  for tab in [first, second, open_puzzles()] {
    expect scores(tab) == ["89%", "67%", "93% best"] and not says_save_failed(tab)
    expect not tab.is_visible("Some tries aren't saved yet.")
  }
}

// This is how a try on puzzle 1 is stored.
fn stored_try(made: Int, pull_x: Int, pull_y: Int) -> Text {
  aim = `"knot":0,"pull_x":` + "{pull_x}" + `,"pull_y":` + "{pull_y}" + `,"flick_x":0,"flick_y":0`
  `{"tries":[{"puzzle":1,"made":` + "{made},{aim}" + "}]}"
}

test "a try takes in what a frozen tab has missed, and goes above one from the far future" {
  set_time_limit(2m)
  tab = open_puzzles()
  tab.store(:local, "tries", stored_try(9_007_199_254_740_991, 270, -100), is_heard: false)
  for pull_y in [-90, -130] { pour(tab, [0, 270, pull_y, 0, 0]) }
  later = open_page()
  open_puzzle(later, 1)
  expect scores(later) == ["100% best", "67%", "93%"]
}

test "a stored try is scored by its aim, and solves nothing by being listed" {
  tab = open_puzzles()
  tab.store(:local, "tries", stored_try(0, 270, -130))
  expect scores(tab) == ["100% best"] and solved(tab).is_empty()
}

// A try in the model: its puzzle, its pull across and its turn.
data Poured { number: Int, pull: Int, turn: Int }

// On puzzle 1 a pull of 270 scores 93%, and the short ones 50%. The model drops nothing.
fn expected_pulls(history: [Poured], number: Int) -> List<Int> {
  var pulls = List<Int>()
  for one in history.sorted_by(one => -one.turn) {
    if one.number == number and not pulls.has(one.pull) { pulls.push(one.pull) }
  }

  latest = pulls.first_items(10).list()
  if pulls.has(270) and not latest.has(270) { latest + [270] } else { latest }
}

fn pulls_shown(tab: BrowserTab) -> List<Int> {
  tab.texts(css(".aim :nth-child(2)"))
    .map(text => text.replace("pull ", "").cut(',').0.to_int() else panic("it's a number"))
}

test "two tabs that pour as room comes and goes list every try in order, and keep the best" {
  set_time_limit(5m)
  var rng = random.new(each(1, 2))
  tabs = [open_puzzles(), open_puzzles()]
  onlooker = open_puzzles()
  var in_storage = List<Poured>(), waiting = List.filled(2, List<Poured>())
  for turn in 0..20 {
    (who, is_full) = (rng.below(2), turn == 0 or rng.below(2) == 0)
    number = if turn % 7 == 6 { 2 } else { 1 }
    pull = if turn == 0 { 270 } else { rng.below(40) }
    tab = tabs[who]
    tab.set_storage_full(is_full)
    if number == 2 { open_puzzle(tab, 2) }
    pour(tab, [0, pull, if pull == 270 { -100 } else { 0 }, 0, 0])
    if number == 2 { open_puzzle(tab, 1) }
    waiting[who].push(Poured { number, pull, turn })
    if not is_full { in_storage.append(replace(edit waiting[who], [])) }

    expect pulls_shown(onlooker) == expected_pulls(in_storage, 1)
    for i, other in tabs {
      expect pulls_shown(other) == expected_pulls(in_storage + waiting[i], 1)
      expect says_save_failed(other) == not waiting[i].is_empty()
    }
  }

  expect pulls_shown(onlooker).size == 11
  open_puzzle(onlooker, 2)
  expect pulls_shown(onlooker) == expected_pulls(in_storage, 2)
}

test "two tabs that swing at the same time keep both tries" {
  set_time_limit(2m)
  tabs = [open_puzzles(), open_puzzles()]
  for i, tab in tabs {
    set_aim(tab, [0, 270, [-100, -90][i], 0, 0])
    tab.click("Release")
    wait(1s)
  }

  wait(20s)
  for tab in tabs { expect scores(tab) == ["67%", "93% best"] }
}
