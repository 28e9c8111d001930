import ./model { Member, Model }
import ./samples { beam, joints_at, member }

// Whether these reactions hold up a load of 10 that's 1 along a beam of 4.
fn holds_up(left: Force, right: Force, settlement: F64 = 0.0) -> Bool {
  structure = Structure(beam(4.0, []))
  var tally = Tally(structure)
  tally.add_member_load(structure, structure.bars[0], 1.0, Force { fy: -10.0 })
  tally.add_reaction(structure, 0, left)
  tally.add_reaction(structure, 1, right)
  tally.add_settlement(:y, settlement)
  tally.is_balanced()
}

test "forces balance only if x, y and the moment all cancel" {
  expect holds_up(Force { fy: 7.5 }, Force { fy: 2.5 })
  expect holds_up(Force { fy: 10.0, moment: 10.0 }, Force {})
  expect not holds_up(Force { fx: 1e-7, fy: 7.5 }, Force { fy: 2.5 })
  expect not holds_up(Force { fy: 7.5000001 }, Force { fy: 2.5 })
  expect not holds_up(Force { fy: 5.0 }, Force { fy: 5.0 })
}

test "a number that isn't finite never balances" {
  expect not holds_up(Force { fy: each(F64.nan(), F64.infinity()) }, Force { fy: 2.5 })
}

test "a large settlement doesn't excuse loads that aren't balanced" {
  expect not holds_up(Force { fy: 7.5001 }, Force { fy: 2.5 }, settlement: 1e12)
}

// A frame whose diagonal is 5 units, and which is far from the origin.
fn far_frame(unit: F64) -> Structure {
  joints = joints_at([(1e6 * unit, 0.0), ((1e6 + 4.0) * unit, 3.0 * unit)])
  Structure(Model { joints, members: [member("AB")] })
}

test "a billionth of the forces may be left over, in any units and anywhere" {
  unit = each(1.0 / 1024.0, 1.0, 1024.0)
  load = each(Force { fx: 10.0 }, Force { fy: -10.0 }, Force { moment: 50.0 * unit })
  one = each(Force { fx: 1.0 }, Force { fy: 1.0 }, Force { moment: 5.0 * unit })
  (share, is_allowed) = each((9e-10, true), (-9e-10, true), (1.1e-9, false), (-1.1e-9, false))

  // The load and the reaction each have a size of 10.
  structure = far_frame(unit)
  var tally = Tally(structure)
  tally.add_joint_load(structure, 0, load)
  tally.add_reaction(structure, 0, one * (20.0 * share) - load)
  expect tally.is_balanced() == is_allowed
}

test "forces whose moments would overflow never balance" {
  structure = far_frame(1e10)
  var tally = Tally(structure)
  tally.add_joint_load(structure, 0, Force { fy: -1e300 })
  tally.add_reaction(structure, 0, Force { fy: 1e300 })
  expect not tally.is_balanced()
}

test "the forces on a joint that no member reaches don't swamp the rest, however far off it is" {
  joints = joints_at([(0.0, 0.0), (4.0, 0.0), (1e300, -1e300)])
  structure = Structure(Model { joints, members: [member("AB")] })
  var tally = Tally(structure)
  tally.add_joint_load(structure, 1, Force { fy: -10.0 })
  tally.add_joint_load(structure, 2, Force { fx: 1.0, fy: 2.0 })
  tally.add_reaction(structure, 2, Force { fx: -1.0, fy: -2.0 })
  moment = each(0.0, 40.0)
  tally.add_reaction(structure, 0, Force { fy: 10.0, moment })
  expect tally.is_balanced() == (moment == 40.0)
}

test "with only settlements, the softest member sets the force that they stand for" {
  stiff = Member { ..member("AB"), ea: 4e9, ei: 64e9 }
  soft = each(
    Member { ..member("BA"), ea: 12.0, ei: 64e9 },
    Member { ..member("BA"), ea: 4e9, ei: 192.0 },
    Member { ..member("BA", :both), ea: 12.0, ei: 0.0 },
  )

  // It takes 3 to move the soft member by 1, and turning by 0.5 swings the frame's far end by 2.
  var tally = Tally(Structure(Model { ..beam(4.0, []), members: [stiff, soft] }))
  tally.add_settlement(:y, -1.0)
  expect tally.size() == 3.0
  tally.add_settlement(:rotation, 0.5)
  expect tally.size() == 9.0
}
