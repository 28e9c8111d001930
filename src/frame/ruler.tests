test "a distance within a billionth of the length from an end counts as that end" {
  length = each(1e-6, 4.0, 1e6)
  ruler = Ruler { length, rounding: 0.0 }
  nudge = each(-9e-10, 0.0, 9e-10) * length
  expect ruler.place(nudge) == 0.0
  expect ruler.place(length + nudge) == length
}

test "any further from an end, a distance stays where it is, or else is off the member" {
  length = each(1e-6, 4.0, 1e6)
  ruler = Ruler { length, rounding: 0.0 }
  step = each(1.1e-9, 1e-5, 0.25) * length
  expect ruler.place(step) == step
  expect ruler.place(length - step) == length - step
  expect ruler.place(-step) is none
  expect ruler.place(length + step) is none
}

test "the length's rounding widens just the far end, and never far into the member" {
  ruler = Ruler { length: 4.0, rounding: 1e-6 }
  expect ruler.place(each(3.9999991, 4.0000009)) == 4.0
  expect ruler.place(each(-1e-7, 4.0000011)) is none
  for at in [1e-7, 3.9999989] { expect ruler.place(at) == at }
  expect Ruler { length: 4.0, rounding: 2.0 }.place(3.99) == 3.99
}

test "a distributed load keeps its width if it's all within the rounding of the far end" {
  (ruler, step) = (Ruler { length: 4.0, rounding: 1.0.ldexp(-20) }, 1.0.ldexp(-22))
  expect ruler.place_start(4.0 + step, 4.0 + 3.0 * step) == 4.0 - 2.0 * step
  expect ruler.place_start(4.0 - step, 4.0) == 4.0 - step

  // These have no width to keep, and any other load begins where it's placed.
  expect ruler.place_start(4.0 - 1e-9, 4.0) == 4.0
  expect ruler.place_start(4.0 - step, none) == 4.0
  for from in [-1.0, 1e-9, 1.0, 5.0] { expect ruler.place_start(from, 4.0) == ruler.place(from) }
}

test "a peak is told apart by the whole length among movements, and by its load's among forces" {
  ruler = Ruler { length: 4.0, rounding: 0.0 }
  expect ruler.are_apart(2.0, 2.0 + 5e-7) and not ruler.are_apart(2.0, 2.0 - 3e-7)
  expect apart([2.0 + 3e-7, 2.0, 1e-7], 0.0, 4.0) == [2.0]
  expect apart([2.0 + 3e-7, 2.0], 1.5, 2.5) == [2.0, 2.0 + 3e-7]
}
