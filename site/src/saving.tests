// A save that fails is made good by the next, and takes nothing from another tab.
import test_tabs
import ./helpers { captions, open_page, open_puzzle, pour, says_save_failed, solved }

with test_tabs

test "a drawing that there was no room for is saved later, beside another tab's" {
  first = open_page()
  first.click("Free drawing")
  pour(first, [0, 300, 0, 0, 0])
  first.set_storage_full(true)
  first.click("Save")
  expect says_save_failed(first)
  first.set_storage_full(false)

  second = open_page()
  second.click("Free drawing")
  for _ in 0..2 { pour(second, [0, 0, 230, 0, 0]) }
  second.click("Save")

  first.click("Save")
  expect first.is_visible("Saved") and not says_save_failed(first)
  for tab in [first, second, open_page()] {
    expect captions(tab) == ["1 swing, 200,000 grains", "2 swings, 400,000 grains"]
  }

  first.reload()
  expect first.browser_messages().is_empty()
}

test "a solution that there was no room for is saved with the next, beside another tab's" {
  first = open_page()
  first.set_storage_full(true)
  open_puzzle(first, 1)
  pour(first, [0, 270, -130, 0, 0])
  expect says_save_failed(first)
  first.set_storage_full(false)

  second = open_page()
  open_puzzle(second, 8)
  pour(second, [60, 310, 0, 0, 240])

  open_puzzle(first, 2)
  pour(first, [0, -240, 0, 0, 240])
  for tab in [open_page(), first, second] {
    expect solved(tab) == ["Puzzle 1, solved", "Puzzle 2, solved", "Puzzle 8, solved"]
    expect not says_save_failed(tab)
  }
}
