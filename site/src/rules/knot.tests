test "a quarter of the cord swings twice as fast as all of it" {
  expect rate(120) == 2.0 and depth(120) == 0.75
  expect rate(0) == 1.0 and depth(0) == 0.0
}

test "a knot is found again from its depth" {
  for knot in 0..=lowest_notch { expect nearest_to_depth(depth(knot)) == knot }
}

test "a knot that's slid past either end stays on the cord" {
  expect nearest_to_depth(-3.0) == 0
  expect nearest_to_depth(7.0) == lowest_notch
}

test "a knot is named by the nearest rhythm" {
  expect describe(60) == "3 : 2"
  expect describe(61) == "1 notch below 3 : 2"
  expect describe(117) == "3 notches above 2 : 1"
}
