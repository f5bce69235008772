// A solution is helped exactly when its puzzle had had a hint before the funnel was let go.
import random
import test_tabs { BrowserTab, css, wait }
import ./helpers {
  aim_of, answer_to, dismiss_notice, open_puzzle, open_puzzles, pour, pretzel, says_save_failed,
  set_aim, solved, take_hints, to_and_fro, usual_aim,
}
import ./rules/progress { Standing }

with test_tabs

fn release_then_take_hint() -> BrowserTab {
  tab = open_puzzles()
  set_aim(tab, to_and_fro)
  tab.click("Release")
  wait(5s)
  tab.click("Hint: knot")
  tab
}

test "hints outlast a reload, solve nothing, and count for their own puzzle alone" {
  tab = open_puzzles()
  open_puzzle(tab, 8)
  take_hints(tab, 3)
  tab.reload()
  expect tab.is_visible("Draw with a swing") and solved(tab).is_empty()

  open_puzzle(tab, 8)
  expect aim_of(tab) == usual_aim and tab.is_visible("Hint: knot")
  pour(tab, pretzel)
  open_puzzle(tab, 1)
  pour(tab, to_and_fro)
  expect solved(tab) == ["Puzzle 1, solved", "Puzzle 8, solved with hints"]
}

test "a hint that's taken while the answer pours doesn't count, and nor do later ones" {
  tab = release_then_take_hint()
  wait(16s)
  expect solved(tab) == ["Puzzle 1, solved"]

  open_puzzle(tab, 1)
  take_hints(tab, 3)
  pour(tab, to_and_fro)
  expect tab.is_visible("Solved!")
  tab.reload()
  expect solved(tab) == ["Puzzle 1, solved"]
}

test "a hint that's taken during one swing counts against the next" {
  tab = release_then_take_hint()
  tab.click("Catch")
  pour(tab, to_and_fro)
  expect solved(tab) == ["Puzzle 1, solved with hints"]
}

test "a hint that's taken in one tab counts in another" {
  (first, second) = (open_puzzles(), open_puzzles())
  first.click("Hint: knot")
  pour(second, to_and_fro)
  for tab in [first, second] { expect solved(tab) == ["Puzzle 1, solved with hints"] }
}

test "a hint counts in a tab that was frozen when it was taken" {
  tab = open_puzzles()
  tab.store(:local, "progress", `{"best":[],"hinted":[[1,1]]}`, is_heard: false)
  pour(tab, to_and_fro)
  expect solved(tab) == ["Puzzle 1, solved with hints"]
}

test "a hint that there was no room to save still counts" {
  tab = open_puzzles()
  tab.set_storage_full(true)
  tab.click("Hint: knot")
  open_puzzle(tab, 1)
  pour(tab, to_and_fro)
  expect solved(tab) == ["Puzzle 1, solved with hints"]
}

test "such a hint is stored by itself once there's room, for other tabs to count" {
  first = open_puzzles()
  first.set_storage_full(true)
  first.click("Hint: knot")
  expect says_save_failed(first)
  dismiss_notice(first)
  wait(5s)
  expect not says_save_failed(first)
  first.set_storage_full(false)
  wait(2s)

  second = open_puzzles()
  pour(second, to_and_fro)
  expect solved(second) == ["Puzzle 1, solved with hints"]
}

type Step = hint | release | catch_it | finish | look_away | reopen | reload

test "whatever two tabs do, a puzzle is unaided just if an answer was let go before any hint" {
  set_time_limit(5m)
  var rng = random.new(each(1, 2))
  tabs = [open_puzzles(), open_puzzles()]
  for number in 1..=6 {
    for tab in tabs { open_puzzle(tab, number) }

    // `earning` has what each tab's swing will earn, if it's left to finish.
    var is_hinted = false, standing = Standing.unsolved, earning: List<Standing?> = [none, none]
    var plan = List.filled_by(4, _ => (rng.below(2), Step.all[rng.below(Step.all.size)]))
    plan.extend([(0, :release), (rng.below(2), :hint)])
    rng.shuffle(edit plan)
    plan.extend([(0, :finish), (1, :release), (1, :finish)])
    for (who, step) in plan {
      tab = tabs[who]
      match step {
        :hint => if not tab.is_visible("Solved!") {
          tab.click(css(".outcome button"))
          is_hinted = true
        }
        :release => if earning[who] is none {
          set_aim(tab, answer_to(number))
          tab.press("r")
          earning[who] = if is_hinted { Standing.helped } else { Standing.unaided }
        }
        :catch_it => if earning[who].take() is not none { tab.click("Catch") }
        :finish => if earning[who].take() is some(earned) {
          tab.click("Skip to the end")
          if standing != :unaided { standing = earned }
        }
        :look_away => for screen in ["Gallery", "Puzzles"] { tab.click(screen) }
        :reopen | :reload => {
          if step == :reload { tab.reload() }
          open_puzzle(tab, number)
          earning[who] = none
        }
      }

      for other in tabs {
        expect other.count(css(".picker .{standing.name}:nth-child({number})")) == 1
      }
    }
  }
}
