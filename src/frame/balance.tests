import ./samples { beam }

// Whether these reactions hold up a load of 10 that's 1 along a beam of 4.
fn holds_up(left: Force, right: Force, settlement: F64 = 0.0) -> Bool {
  var tally = Tally(Structure(beam(4.0, [])))
  tally.add_load(Force { fy: -10.0 }, 1.0, 0.0)
  tally.add_reaction(left, 0.0, 0.0)
  tally.add_reaction(right, 4.0, 0.0)
  tally.add_settlement(:y, settlement)
  tally.is_balanced()
}

test "forces balance only if x, y and the moment all cancel" {
  expect holds_up(Force { fy: 7.5 }, Force { fy: 2.5 })
  expect holds_up(Force { fy: 10.0, moment: 10.0 }, Force {})
  expect not holds_up(Force { fx: 1e-7, fy: 7.5 }, Force { fy: 2.5 })
  expect not holds_up(Force { fy: 7.5000001 }, Force { fy: 2.5 })
  expect not holds_up(Force { fy: 5.0 }, Force { fy: 5.0 })
}

test "a number that isn't finite never balances" {
  expect not holds_up(Force { fy: each(F64.nan(), F64.infinity()) }, Force { fy: 2.5 })
}

test "a large settlement doesn't excuse loads that aren't balanced" {
  expect not holds_up(Force { fy: 7.5001 }, Force { fy: 2.5 }, settlement: 1e12)
}
