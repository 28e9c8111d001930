test "a distance within a billionth of the length from an end counts as that end" {
  length = each(1e-6, 4.0, 1e6)
  nudge = each(-9e-10, 0.0, 9e-10) * length
  expect place_on(length, 0.0, nudge) == 0.0
  expect place_on(length, 0.0, length + nudge) == length
}

test "any further from an end, a distance stays where it is, or else is off the member" {
  length = each(1e-6, 4.0, 1e6)
  step = each(1.1e-9, 1e-5, 0.25) * length
  expect place_on(length, 0.0, step) == step
  expect place_on(length, 0.0, length - step) == length - step
  expect place_on(length, 0.0, -step) is none
  expect place_on(length, 0.0, length + step) is none
}

test "the length's rounding widens just the far end, and never far into the member" {
  expect place_on(4.0, 1e-6, each(3.9999991, 4.0000009)) == 4.0
  expect place_on(4.0, 1e-6, each(-1e-7, 4.0000011)) is none
  for at in [1e-7, 3.9999989] { expect place_on(4.0, 1e-6, at) == at }
  expect place_on(4.0, 2.0, 3.99) == 3.99
}
