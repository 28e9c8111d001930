test "a distance within a billionth of the length from an end counts as that end" {
  length = each(1e-6, 4.0, 1e6)
  nudge = each(-9e-10, 0.0, 9e-10) * length
  expect place_on(length, nudge) == 0.0
  expect place_on(length, length + nudge) == length
}

test "any further from an end, a distance stays where it is, or else is off the member" {
  length = each(1e-6, 4.0, 1e6)
  step = each(1.1e-9, 1e-5, 0.25) * length
  expect place_on(length, step) == step
  expect place_on(length, length - step) == length - step
  expect place_on(length, -step) is none
  expect place_on(length, length + step) is none
}
