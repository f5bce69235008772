import test_tabs { css, wait }
import ./helpers {
  listed, near_miss, open_puzzle, open_puzzles, pour, scores, set_aim, solved, to_and_fro,
}

with test_tabs

test "an empty list says what it's for, and only a puzzle has one" {
  tab = open_puzzles()
  expect tab.has_text(css(".tries"), "scored and kept here") and listed(tab).is_empty()
  pour(tab, near_miss)
  expect not tab.has_text(css(".tries"), "scored and kept here")

  tab.click("Free drawing")
  for _ in 0..3 { pour(tab, to_and_fro) }
  expect tab.count(css(".tries")) == 0
  tab.click("Puzzles")
  expect listed(tab) == ["93% best knot 0 pull 270, -100 flick 0, 0"]
}

test "each puzzle has its own list, and an aim that's poured again moves to the top" {
  set_time_limit(2m)
  tab = open_puzzles()
  for pull_y in [-100, -90, -100] { pour(tab, [0, 270, pull_y, 0, 0]) }
  expect scores(tab) == ["93% best", "67%"]

  tab.click("Wild puzzles")
  expect listed(tab).is_empty()
  pour(tab, [41, 200, -210, 238, 85])
  expect listed(tab) == ["98% best knot 41 pull 200, -210 flick 238, 85"]
  open_puzzle(tab, 1)
  expect scores(tab) == ["93% best", "67%"]
}

fn half_marks(from: Int, down_to: Int) -> List<Text> {
  List.filled_by(from - down_to + 1, i => "50% knot 0 pull {from - i}, 0 flick 0, 0")
}

test "the list has the ten latest tries and then the best, which is the newest among equals" {
  set_time_limit(3m)
  tab = open_puzzles()
  pour(tab, near_miss)
  for pull in 1..=12 { pour(tab, [0, pull, 0, 0, 0]) }
  expect listed(tab) == half_marks(12, 3) + ["93% best knot 0 pull 270, -100 flick 0, 0"]

  pour(tab, to_and_fro)
  expect listed(tab) == ["100% best knot 0 pull 270, -130 flick 0, 0"] + half_marks(12, 4)
  pour(tab, [0, -270, 130, 0, 0])
  expect listed(tab)
    == ["100% best knot 0 pull -270, 130 flick 0, 0", "100% knot 0 pull 270, -130 flick 0, 0"]
      + half_marks(12, 5)
}

test "a swing that's caught or abandoned is no try, and a try has the aim that was let go" {
  set_time_limit(2m)
  tab = open_puzzles()
  set_aim(tab, near_miss)
  for button in ["Catch", "Puzzle 1"] {
    tab.click("Release")
    wait(5s)
    tab.click(button)
    expect listed(tab).is_empty()
  }

  set_aim(tab, near_miss)
  tab.click("Release")
  tab.type("Pull down", "-130")
  wait(21s)
  expect listed(tab) == ["93% best knot 0 pull 270, -100 flick 0, 0"] and solved(tab).is_empty()
}

test "a swing that waits behind another screen is a try when it ends" {
  tab = open_puzzles()
  set_aim(tab, near_miss)
  for button in ["Release", "Free drawing", "Release", "Skip to the end", "Puzzles"] {
    tab.click(button)
  }

  expect listed(tab).is_empty()
  tab.press("r")
  expect scores(tab) == ["93% best"]
}
