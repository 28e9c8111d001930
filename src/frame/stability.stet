// Finds the ways that a frame can move without deforming any member.
//
// That depends on the geometry, hinges and supports alone. Stiffnesses are left out on purpose, so
// that a very soft member can't be mistaken for a missing one.
import math
import random { Rng }
import ./bodies { body_sizes }
import ./deformation { deformations }
import ./factor { Entry, Factor, Row }
import ./loading { Loading }
import ./model { Direction }
import ./structure { Bar, Structure, direction_of, joint_of }
import ./unknowns { Unknowns }

// A motion is free if it deforms the members by less than this share of its own size. That's far
// above rounding, so three hinges on a sloping line still count as in line.
const slack = 1e-9

// A joint takes part in a motion if it moves by more than this share of the largest movement.
const least_movement = 1e-7

// How many of the factor's entries the search of the whole frame may go through, which takes about
// a second. The rest is searched a part at a time, and that may suggest other supports.
const most_effort = 300_000_000

// One way that the frame can move freely. It can go the opposite way too.
pub data Mechanism {
  movements: List<Movement>,  // in the order of the model's joints
  restraint: Restraint,       // a support that would stop it
}

// Positive is to the right, up or counterclockwise.
pub data Movement { joint: Text, direction: Direction, is_positive: Bool }

pub data Restraint { joint: Text, direction: Direction }

// Returns independent mechanisms, of which every free motion is a mix. There are none if the frame
// is stable.
internal fn find_mechanisms(
  structure: Structure,
  unknowns: Unknowns,
  effort: Size = most_effort,
) -> List<Mechanism> {
  rows = geometry_rows(structure, unknowns)
  factor = Factor(unknowns.freedoms.size, rows, damping: slack)
  var whole = Part { freedoms: unknowns.freedoms, rows, factor }, rng = random.new(1)
  stands = whole.prop_up(1 + effort / (1 + whole.factor.entry_count()), edit rng)
  if whole.props.is_empty() { return [] }

  // This way a loose joint doesn't cost a solution of everything else.
  var found = List<(Size, Mechanism)>(), parts = whole.split()
  for edit part in parts {
    if not stands { _ = part.prop_up(part.freedoms.size, edit rng) }
    for column in part.props {
      motion = push_prop(part.factor, part.rows, column, part.freedoms.size)
      at = part.freedoms[column]
      movements = movements_in(motion, part.freedoms, structure)
      found.push((at, Mechanism { movements, restraint: restraint_at(at, structure) }))
    }
  }

  found.sort_by(((at, _)) => at)
  found.map(((_, mechanism)) => mechanism)
}

// Unknowns that no member ties to any others, with their equations.
data Part {
  freedoms: List<Size>,  // the freedom in each column
  rows: List<Row>,
  factor: Factor,
  props: List<Size> = [],  // the columns that have been propped, each of which has a row too
}

// Props the part wherever it moves most, and returns whether it was found to stand in so many
// tries.
fn Part.prop_up(edit self, tries: Int, edit rng: Rng) -> Bool {
  for _ in 0..tries {
    motion = free_motion(@factor, @freedoms.map(_ => rng.float() - 0.5)) else return true
    column = motion.find_max_by(value => value.abs()) else panic("an empty motion isn't free")
    prop = Row { entries: [Entry { column, value: 1.0 }] }
    @factor.add_row(prop)
    @rows.push(prop)
    @props.push(column)
  }

  false
}

// Cuts the columns wherever no row runs across. Joints that are connected have their columns
// together, so this separates all that aren't.
fn Part.split(self) -> List<Part> {
  var last_columns = List.filled_by(@freedoms.size, column => column)
  for row in @rows {
    first = row.first_column() else continue
    for entry in row.entries { last_columns[first] = max(last_columns[first], entry.column) }
  }

  // `places` has each column's part, and its column there.
  var parts = List<Part>(), places = List<(Size, Size)>(), from = 0, to = 0
  for column, last in last_columns {
    places.push((parts.size, column - from))
    to = max(to, last + 1)
    if to == column + 1 {
      parts.push(Part { freedoms: @freedoms[from..to], rows: [], factor: @factor.block(from, to) })
      from = to
    }
  }

  for column in @props { parts[places[column].0].props.push(places[column].1) }
  for row in @rows {
    (part, _) = places[row.first_column() else continue]
    entries = row.entries.map(entry => Entry { ..entry, column: places[entry.column].1 })
    parts[part].rows.push(Row { entries })
  }

  parts
}

// A joint with no rotation of its own does no harm, until a case puts a moment on it. Nothing can
// resist that, so the joint spins.
internal fn spinning_joints(structure: Structure, cases: [Loading]) -> List<Mechanism> {
  proved require every case in cases { case.on_joints.size == structure.joints.size }
  proved require every case in cases { case.load_sizes.size == structure.joints.size }
  claim every at, joint in structure.joints {
    not is_spun(structure, cases, at) or any spin in result { spin.is_spin_of(joint.name) }
  }

  claim every spin in result {
    any at, joint in structure.joints {
      is_spun(structure, cases, at) and spin.is_spin_of(joint.name)
    }
  }

  var spins = List<Mechanism>()
  for at, has_rotation in structure.has_rotations() {
    if has_rotation or not cases.any(case => case.has_net_moment(at)) { continue }
    joint = structure.joints[at].name
    spins.push(Mechanism {
      movements: [Movement { joint, direction: :rotation, is_positive: true }],
      restraint: Restraint { joint, direction: :rotation },
    })
  }

  spins
}

internal spec fn is_spun(structure: Structure, cases: [Loading], joint: Size) -> Bool {
  not structure.can_take_moment(joint) and any case in cases { case.has_net_moment(joint) }
}

// Whether this names the joint's rotation and nothing else.
internal spec fn Mechanism.is_spin_of(self, joint: Str) -> Bool {
  @movements is [only]
    and only.joint == joint
    and only.direction is :rotation
    and @restraint.joint == joint
    and @restraint.direction is :rotation
}

// A row for each deformation of each member. A rotation is measured by how far it swings its
// joint's longest member, so that the entries are near 1 in any units.
fn geometry_rows(structure: Structure, unknowns: Unknowns) -> List<Row> {
  levers = structure.longest_turning_members()
  sizes = body_sizes(structure)
  var rows = List<Row>()
  for i, bar in structure.bars {
    weight = certainty(bar, sizes[i], structure)
    for way in deformations(bar.hinges) {
      var row = way.row(bar, unknowns)
      for edit entry in row.entries {
        entry.value *= weight
        at = unknowns.freedoms[entry.column]
        if direction_of(at) is :rotation {
          entry.value /= levers[joint_of(at)] else panic("an unknown rotation turns a member")
        }
      }

      rows.push(row)
    }
  }

  rows
}

// How much a member's deformation counts for, which is 1 unless it's far from the origin. There the
// rounding of coordinates can put a small body out of line by more than `slack`, and this scales
// what that causes back to within it.
fn certainty(bar: Bar, body_size: F64, structure: Structure) -> F64 {
  (start, end) = (structure.joints[bar.start], structure.joints[bar.end])
  farthest = max(max(start.x.abs(), start.y.abs()), max(end.x.abs(), end.y.abs()))
  min(1.0, slack * body_size / (4.0 * F64.epsilon() * farthest))
}

// Filters a random motion down to its free part, or returns none if it has none.
//
// Each pass multiplies a part that deforms the members by d by slack² / (d² + slack²). A free part
// comes through whole, and the rest all but vanishes. Unlike a test for small pivots, this doesn't
// depend on the order of the unknowns.
fn free_motion(factor: Factor, take motion: List<F64>) -> List<F64>? {
  var size = norm(motion)
  while size > 1e-12 {
    motion = factor.solve(motion.map(value => value * slack * slack))
    if norm(motion) >= size / 2.0 { return motion }
    size = norm(motion)
  }

  none
}

fn norm(values: [F64]) -> F64 { math.dot(values, values).sqrt() }

// Returns the free motion in which one prop moves by 1 and the others stay put.
//
// Damping leaves some movement in the sound parts, and each later pass takes out at least half of
// it. So they go on until it's far too small to be named, or only rounding is left.
fn push_prop(factor: Factor, rows: [Row], column: Size, size: Size) -> List<F64> {
  var motion = List.filled(size, 0.0), last_step = F64.infinity()
  loop {
    var push = List.filled(size, 0.0)
    push[column] = 1.0
    for row in rows {
      resistance = row.dot(motion)
      for entry in row.entries { push[entry.column] -= entry.value * resistance }
    }

    changes = factor.solve(push)
    for i, change in changes { motion[i] += change }

    step = norm(changes)
    if not (least_movement / 100.0 < step < 0.75 * last_step) { return motion }
    last_step = step
  }
}

fn movements_in(motion: [F64], freedoms: [Size], structure: Structure) -> List<Movement> {
  largest = motion.map(value => value.abs()).max() else panic("a prop has a column")
  var moving = List<Size>()
  for column, amount in motion {
    if amount.abs() > least_movement * largest { moving.push(column) }
  }

  moving.sort_by_int(column => freedoms[column])
  moving.map(column => Movement {
    joint: structure.joints[joint_of(freedoms[column])].name,
    direction: direction_of(freedoms[column]),
    is_positive: motion[column] > 0.0,
  })
}

fn restraint_at(at: Size, structure: Structure) -> Restraint {
  Restraint { joint: structure.joints[joint_of(at)].name, direction: direction_of(at) }
}
