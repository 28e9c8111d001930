import ./samples { beam, fixed, joints_at, pin, roller }
import ./solving { complaint }

// Returns what's wrong with a cantilever after a change.
fn mistake_after(change: fn(edit Model)) -> Text {
  var model = beam(4.0, [fixed("A")])
  change(edit model)
  complaint(model)
}

test "names become positions, and a member gets its length and direction" {
  var model = beam(4.0, [roller("B"), pin("A")])
  model.joints = joints_at([(1.0, 1.0), (-2.0, 5.0)])
  structure = Structure(model)
  bar = structure.bars[0]
  expect (bar.start, bar.end, bar.length(), bar.cos, bar.sin) == (0, 1, 5.0, -0.6, 0.8)
  expect structure.is_held == [true, true, false, false, true, false]
}

test "a mistake in a joint is named" {
  expect mistake_after(m => m.joints[1].name = "A") == `joint "A": its name is used twice`
  expect mistake_after(m => m.joints[1].name = " ") == `joint " ": its name is blank`
  expect mistake_after(m => m.joints[1].x = F64.nan()) == `joint "B": x must be a finite number`
  expect mistake_after(m => m.joints[0].y = F64.infinity())
    == `joint "A": y must be a finite number`
}

test "a mistake in a member is named" {
  expect mistake_after(m => m.members[0].end = "Z") == `member "AB": there's no joint named "Z"`
  expect mistake_after(m => m.joints[1].x = 0.0)
    == `member "AB": its two ends are at the same point`
  expect mistake_after(m => m.members[0].ea = -1.0) == `member "AB": ea must be above zero`
  expect mistake_after(m => m.members[0].ea = 0.0) == `member "AB": ea must be above zero`
  expect mistake_after(m => m.members[0] = Member { ..m.members[0], ei: -1.0, hinges: :both })
    == `member "AB": ei must be above zero`
  expect mistake_after(m => m.members[0].ei = F64.nan())
    == `member "AB": ei must be a finite number`
  expect mistake_after(m => m.members.push(m.members[0])) == `member "AB": its name is used twice`
  expect mistake_after(m => m.joints = joints_at([(-1e308, 0.0), (1e308, 0.0)]))
    == `member "AB": its length must be a finite number`
}

test "only a member with two hinges can do without a bending stiffness" {
  hinges = each(Hinges.all)
  found = mistake_after(m => m.members[0] = Member { ..m.members[0], ei: 0.0, hinges })
  expect found == if hinges == :both { "nothing" } else { `member "AB": ei must be above zero` }
}

test "a mistake in a support is named" {
  expect mistake_after(m => m.supports.push(pin("Z")))
    == `the support at "Z": there's no joint named "Z"`
  expect mistake_after(m => m.supports.push(pin("A")))
    == `the support at "A": that joint already has a support`
  expect mistake_after(m => m.supports[0].holds = [])
    == `the support at "A": it must hold at least one direction`
}
