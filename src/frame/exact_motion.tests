// Checks the mechanisms of random frames against exact arithmetic.
//
// Here each member is a rigid body with a rotation of its own, and the equations that tie bodies to
// joints are ranked in whole numbers modulo a prime. None of this calls the library's code.
import random
import ./analysis { analyze }
import ./drawn { draw_frame, position }
import ./model { Direction, Joint, Model }
import ./stability { Mechanism, find_mechanisms_within }
import ./structure { Structure }
import ./unknowns { Unknowns }

const prime = 2_147_483_647

// A weighted sum of variables that has to be zero. Each joint has three, and then each member one.
type Equation = List<(Int, Int)>

fn variable(joint: Str, direction: Direction) -> Int { 3 * position(joint) + Int(direction) }
fn whole(value: F64) -> Int { value.to_int() else panic("it's off the grid") }

fn equations(model: Model) -> List<Equation> {
  var all = List<Equation>()
  for i, member in model.members {
    turn = 3 * model.joints.size + i
    (a, b) = (model.joints[position(member.start)], model.joints[position(member.end)])
    all.push([(variable(b.name, :x), 1), (variable(a.name, :x), -1), (turn, whole(b.y - a.y))])
    all.push([(variable(b.name, :y), 1), (variable(a.name, :y), -1), (turn, whole(a.x - b.x))])
    if member.hinges is :neither | :end { all.push([(variable(a.name, :rotation), 1), (turn, -1)]) }
    if member.hinges is :neither | :start {
      all.push([(variable(b.name, :rotation), 1), (turn, -1)])
    }
  }

  // The turning of a bare pin isn't a motion of the frame.
  for joint in model.joints {
    spin = variable(joint.name, :rotation)
    if not all.any(terms => terms.any(term => term.0 == spin)) { all.push([(spin, 1)]) }
  }

  for support in model.supports {
    for direction in support.holds { all.push([(variable(support.joint, direction), 1)]) }
  }

  all
}

// The number of independent motions that leave the `still` variables at zero.
fn count_motions(model: Model, still: [Int]) -> Int {
  size = 3 * model.joints.size + model.members.size
  var rows = List<List<Int>>(), ties = equations(model)
  for at in still { ties.push([(at, 1)]) }
  for terms in ties {
    rows.push(List.filled_by(size, at => terms.sum(term => if term.0 == at { term.1 } else { 0 })))
  }

  var free = size
  for column in 0..size {
    pivot = rows.swap_remove(rows.find_where(row => row[column] != 0) else continue)
    free -= 1
    for edit row in rows {
      lead = row[column]
      if lead == 0 { continue }
      for at in column..size {
        row[at] = (row[at] * pivot[column] - pivot[at] * lead) % prime
      }
    }
  }

  free
}

fn expect_exact(mechanisms: [Mechanism], model: Model) {
  expect mechanisms.size == count_motions(model, [])
  props = mechanisms.map(found => variable(found.restraint.joint, found.restraint.direction))
  expect count_motions(model, props) == 0 and props.is_sorted()

  // With the other restraints in place, one motion is left, and holding anything in it stops it.
  for i, mechanism in mechanisms {
    others = props.filter(at => at != props[i])
    moving = List
      .filled_by(3 * model.joints.size, at => at)
      .filter(at => count_motions(model, others + [at]) == 0)
    expect mechanism.movements.map(found => variable(found.joint, found.direction)) == moving
  }
}

test "just the joints and directions that can move are named" (seed: u32) {
  var rng = random.new(seed)
  for _ in 0..5 {
    model = draw_frame(edit rng)
    :unstable(mechanisms) = analyze(model) else {
      expect count_motions(model, []) == 0
      continue
    }

    expect not mechanisms.is_empty()
    expect_exact(mechanisms, model)
  }
}

test "so they are when a frame is searched a part at a time, as a large one is" (seed: u32) {
  var rng = random.new(seed)
  for _ in 0..5 {
    model = draw_frame(edit rng)
    structure = Structure(model)
    expect_exact(find_mechanisms_within(rng.below(60), structure, Unknowns(structure)), model)
  }
}

// A frame that has no rollers is just as free once it's stretched, skewed and moved. Here that
// rounds its coordinates by up to a millionth of a member's length, and so bends its lines.
test "a frame has as many mechanisms wherever it stands" (seed: u32) {
  var rng = random.new(seed)
  for _ in 0..20 {
    var model = draw_frame(edit rng)
    for edit support in model.supports { support.holds.extend([:x, :y]) }

    (x, y) = (10.0.pow(9.0 * rng.float()), -(10.0.pow(9.0 * rng.float())))
    (width, height, skew) = (0.1 + rng.float(), 0.1 + rng.float(), rng.float())
    joints = model.joints.map(it => Joint {
      name: it.name,
      x: x + width * (it.x + skew * it.y),
      y: y + height * (it.y - skew * it.x),
    })

    found = if analyze(Model { ..model, joints }) is :unstable(all) { all.size } else { 0 }
    expect found == count_motions(model, [])
  }
}
