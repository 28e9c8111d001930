import random
import ./model { Joint, Member, Model, Support }
import ./samples { beam, divided_beam, fixed, joints_at, member, pin, portal, roller, two_bars }

fn mechanisms(model: Model) -> List<Mechanism> {
  structure = Structure(model)
  find_mechanisms(structure, Unknowns(structure))
}

// Writes each mechanism as in "A+x B-y", the way round in which its first movement is positive.
fn motions(model: Model) -> List<Text> {
  mechanisms(model).map(mechanism => {
    mechanism.movements
      .map(movement => {
        sign = if movement.is_positive == mechanism.movements[0].is_positive { "+" } else { "-" }
        "{movement.joint}{sign}{movement.direction.name}"
      })
      .join(" ")
  })
}

test "sound frames have no mechanism" {
  expect motions(beam(4.0, [fixed("A")])).is_empty()
  expect motions(beam(4.0, [fixed("A"), fixed("B")])).is_empty()
  expect motions(beam(4.0, [pin("A"), roller("B")], :both)).is_empty()
  expect motions(portal([fixed("A"), pin("D")], :both)).is_empty()
  expect motions(portal([pin("A"), pin("D")], :end)).is_empty()
  expect motions(two_bars((0.0, 0.0), (2.0, 1.0), (4.0, 0.0))).is_empty()
  expect motions(Model { joints: [], members: [] }).is_empty()
}

test "a beam on rollers slides" {
  expect motions(beam(4.0, [roller("A"), roller("B")])) == ["A+x B+x"]
}

test "a beam on one pin swings" {
  expect motions(beam(4.0, [pin("A")])) == ["A+rotation B+y B+rotation"]
  expect motions(beam(4.0, [fixed("A")], :start)) == ["B+y B+rotation"]
}

test "a portal with four hinges sways, in any units" {
  unit = each(1e-12, 1.0, 1e12)
  var model = portal([pin("A"), pin("D")], :both)
  for edit joint in model.joints {
    joint = Joint { ..joint, x: joint.x * unit, y: joint.y * unit }
  }

  expect motions(model) == ["A+rotation B-x B+rotation C-x C+rotation D+rotation"]
}

test "three hinges in a line fold, even if rounding has bent the line" {
  expect motions(two_bars((0.0, 0.0), (2.0, 0.0), (5.0, 0.0))) == ["B+y"]
  expect motions(two_bars((0.0, 0.3), (2.0, 0.1 + 0.2), (5.0, 0.3))) == ["B+y"]
  expect motions(two_bars((0.0, 0.0), (1.0, 1.0 / 3.0), (3.0, 1.0))) == ["B+x B-y"]
  expect motions(two_bars((50000.1, 70000.1), (50001.2, 70002.3), (50003.4, 70006.7)))
    == ["B+x B-y"]
}

test "three hinges in a line fold, even at a map's coordinates" {
  (a, b, c) = each(
    ((500000.43, 5000003.76), (500000.66, 5000003.91), (500000.89, 5000004.06)),
    ((32500005.94, 5000002.01), (32500006.54, 5000002.83), (32500007.14, 5000003.65)),
  )

  expect motions(two_bars(a, b, c)) == ["B+x B-y"]
}

test "a long tie doesn't keep three hinges from folding at a map's coordinates" {
  joints = joints_at([
    (32500005.94, 5000002.01),
    (32500006.54, 5000002.83),
    (32500007.14, 5000003.65),
    (32499905.94, 5000002.01),
  ])

  link = each(member("AB", :end), member("BA", :start))
  members: List<Member> = [link, member("BC"), member(each("DA", "AD"), :both)]
  model = Model { joints, members, supports: [pin("A"), pin("C"), pin("D")] }
  expect motions(model) == ["A+rotation B-x B+y B-rotation C-rotation"]
}

test "three hinges in a line fold anywhere, whatever long members are hinged to them" (seed: u32) {
  var rng = random.new(seed)
  (x, y) = (10.0.pow(9.0 * rng.float()), -(10.0.pow(9.0 * rng.float())))
  (run, rise) = (0.1 + rng.float(), 0.1 + rng.float())
  far = 10.0.pow(1.0 + 3.0 * rng.float())
  points = [(0.0, 0.0), (run, rise), (2.0 * run, 2.0 * rise), (-far, 0.0), (far, 0.0)]
  var model = Model {
    joints: joints_at(points.map(((across, up)) => (x + across, y + up))),
    members: [],
    supports: ["A", "C", "D", "E"].map(joint => pin(joint)),
  }

  // Each member is hinged at the joint that's named first, and may run either way.
  for name in ["BA", "BC", "AD", "CE"] {
    reversed = "{name[1..]}{name[..1]}"
    ways = [member(name, :start), member(reversed, :end), member(name, :both)]
    model.members.push(ways[rng.below(3)])
  }

  rng.shuffle(edit model.members)
  expect mechanisms(model).size == 1
}

fn on_a_map(take model: Model) -> Model {
  for edit joint in model.joints {
    joint = Joint { ..joint, x: joint.x + 32500000.43, y: joint.y + 5000003.76 }
  }

  model
}

test "at a map's coordinates, a shallow arch and a beam in tiny pieces are still sound" {
  expect motions(on_a_map(two_bars((0.0, 0.0), (1.0, 1e-7), (2.0, 0.0)))).is_empty()
  expect motions(on_a_map(divided_beam(3.0, 3000, [fixed("0")]))).is_empty()
}

test "a very shallow arch is still sound" {
  expect motions(two_bars((0.0, 0.0), (1.0, 1e-7), (2.0, 0.0))).is_empty()
}

test "hinges fold if they're in line to nine digits, and not if they're in line to fewer" {
  unit = each(1e-6, 1.0, 1e6)
  expect motions(two_bars((0.0, 0.0), (unit, 3e-10 * unit), (2.0 * unit, 0.0))) == ["B+y"]
  expect motions(two_bars((0.0, 0.0), (unit, 2e-9 * unit), (2.0 * unit, 0.0))).is_empty()
}

// A beam on one pin, whose tip moves `slope` times as far in x as it does in y.
fn swinging_beam(length: F64, slope: F64) -> Model {
  Model { ..beam(length, [pin("A")]), joints: joints_at([(0.0, 0.0), (length, slope * length)]) }
}

test "a small movement is named, down to a ten-millionth of the largest" {
  length = each(1e-6, 10.0, 1e6)
  expect motions(swinging_beam(length, each(5e-4, 2e-7))) == ["A+rotation B-x B+y B+rotation"]
  expect motions(swinging_beam(length, 5e-8)) == ["A+rotation B+y B+rotation"]
}

test "a joint's turning counts for as far as it swings its longest member" {
  // The lever DF moves 1,000 times as far as the beam AB, whose stub BC then swings by too little.
  var model = beam(10.0, [pin("A"), pin("D")])
  model.joints =
    joints_at([(0.0, 0.0), (10.0, 0.0), (10.0, 1e-4), (9.99, -1.0), (10.0, -1.0), (19.99, -1.0)])
  model.members = [member(each("AB", "BA")), member("BE", :both), member("DE"), member("EF")]
  model.members.insert(each(0, 1), member(each("BC", "CB")))
  expect motions(model)
    == ["A+rotation B+y B+rotation C+y D+rotation E+y E+rotation F+y F+rotation"]
}

test "a sound part that's very soft isn't named with the mechanism that hangs from it" {
  rise = each(1e-7, 5e-9, 2e-9)
  var model = two_bars((0.0, 0.0), (1.0, rise), (2.0, 0.0))
  model.joints = joints_at([(0.0, 0.0), (1.0, rise), (2.0, 0.0), (4.0, 1.0)])
  model.members.push(member("BD", :both))
  expect motions(model) == ["D+x D-y"]
}

test "a loose bar on any sound arch names just its own tip" (seed: u32) {
  var rng = random.new(seed)

  // An arch on a slope, which is anything from ordinary to barely sound.
  rise = 10.0.pow(-8.7 * rng.float().sqrt())
  slope = 6.0 * rng.float()
  swing = 0.1 + 1.3 * rng.float()
  (cos, sin) = (slope.cos(), slope.sin())
  a = (-cos, -sin)
  b = (-rise * sin, rise * cos)
  c = (cos, sin)
  var model = two_bars(a, b, c)
  expect motions(model).is_empty()

  model.joints = joints_at([a, b, c, (b.0 + 3.0 * swing.cos(), b.1 + 3.0 * swing.sin())])
  model.members.push(member("BD", :both))
  expect motions(model) == ["D+x D-y"]
}

test "separate mechanisms are told apart, and the sound part isn't named" {
  var model = portal([fixed("A"), fixed("D")])
  model.joints = joints_at([(0.0, 0.0), (0.0, 3.0), (4.0, 3.0), (4.0, 0.0), (6.0, 3.0), (9.0, 9.0)])
  model.members.push(member("CE", :both))
  expect motions(model) == ["E+y", "F+x", "F+y"]
}

test "a frame with no supports has three mechanisms, which their restraints stop" {
  var model = portal([])
  found = mechanisms(model)
  expect found.size == 3
  for joint in model.joints {
    restraints = found.map(mechanism => mechanism.restraint).filter(it => it.joint == joint.name)
    holds = restraints.map(restraint => restraint.direction)
    if not holds.is_empty() { model.supports.push(Support { joint: joint.name, holds }) }
  }

  expect mechanisms(model).is_empty()
}

test "a beam in thousands of pieces is sound, and slides only if nothing holds it" {
  expect motions(divided_beam(10.0, 3000, [fixed("0")])).is_empty()
  [slide] =
    mechanisms(divided_beam(10.0, 3000, [roller("0"), roller("3000")])) else panic("not one")
  expect slide.movements.size == 3001
  expect slide.movements.all(movement => movement.direction is :x)
}
