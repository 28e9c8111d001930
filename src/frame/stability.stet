// Finds the ways that a frame can move without deforming any member.
//
// That depends on the geometry, hinges and supports alone. Stiffnesses are left out on purpose, so
// that a very soft member can't be mistaken for a missing one.
import ./bodies { body_sizes }
import ./deformation { deformations }
import ./factor { Row }
import ./loading { Loading }
import ./model { Direction }
import ./propping { least_movement, propped_parts, slack }
import ./structure { Bar, Structure, direction_of, joint_of }
import ./unknowns { Unknowns }

// The work that may go into searching the frame as a whole, which takes about a second. Changing it
// changes the supports that are suggested for a large frame.
const whole_frame_budget = 300_000_000

// One way that the frame can move freely. It can go the opposite way too.
pub data Mechanism {
  movements: List<Movement>,  // in the order of the model's joints
  restraint: Restraint,       // a support that would stop it
}

// Positive is to the right, up or counterclockwise.
pub data Movement { joint: Text, direction: Direction, is_positive: Bool }

pub data Restraint { joint: Text, direction: Direction }

// Returns independent mechanisms, of which every free motion is a mix. There are none if the frame
// is stable.
internal fn find_mechanisms(structure: Structure, unknowns: Unknowns) -> List<Mechanism> {
  find_mechanisms_within(whole_frame_budget, structure, unknowns)
}

// The budget is a parameter only so that a test can have a small frame searched as a large one is.
internal fn find_mechanisms_within(
  budget: Size,
  structure: Structure,
  unknowns: Unknowns,
) -> List<Mechanism> {
  var found = List<(Size, Mechanism)>()
  for part in propped_parts(unknowns.freedoms, geometry_rows(structure, unknowns), budget) {
    for column in part.props {
      at = part.freedoms[column]
      movements = movements_in(part.push_prop(column), part.freedoms, structure)
      found.push((at, Mechanism { movements, restraint: restraint_at(at, structure) }))
    }
  }

  found.sort_by(((at, _)) => at)
  found.map(((_, mechanism)) => mechanism)
}

// A joint with no rotation of its own does no harm, until a case puts a moment on it. Nothing can
// resist that, so the joint spins.
internal fn spinning_joints(structure: Structure, cases: [Loading]) -> List<Mechanism> {
  proved require every case in cases { case.on_joints.size == structure.joints.size }
  proved require every case in cases { case.load_sizes.size == structure.joints.size }
  claim every at, joint in structure.joints {
    not is_spun(structure, cases, at) or any spin in result { spin.is_spin_of(joint.name) }
  }

  claim every spin in result {
    any at, joint in structure.joints {
      is_spun(structure, cases, at) and spin.is_spin_of(joint.name)
    }
  }

  var spins = List<Mechanism>()
  for at, has_rotation in structure.has_rotations() {
    if has_rotation or not cases.any(case => case.has_net_moment(at)) { continue }
    joint = structure.joints[at].name
    spins.push(Mechanism {
      movements: [Movement { joint, direction: :rotation, is_positive: true }],
      restraint: Restraint { joint, direction: :rotation },
    })
  }

  spins
}

internal spec fn is_spun(structure: Structure, cases: [Loading], joint: Size) -> Bool {
  not structure.can_take_moment(joint) and any case in cases { case.has_net_moment(joint) }
}

// Whether this names the joint's rotation and nothing else.
internal spec fn Mechanism.is_spin_of(self, joint: Str) -> Bool {
  @movements is [only]
    and only.joint == joint
    and only.direction is :rotation
    and @restraint.joint == joint
    and @restraint.direction is :rotation
}

// A row for each deformation of each member. A rotation is measured by how far it swings its
// joint's longest member, so that the entries are near 1 in any units.
fn geometry_rows(structure: Structure, unknowns: Unknowns) -> List<Row> {
  levers = structure.longest_turning_members()
  sizes = body_sizes(structure)
  var rows = List<Row>()
  for i, bar in structure.bars {
    weight = certainty(bar, sizes[i], structure)
    for way in deformations(bar.hinges) {
      var row = way.row(bar, unknowns)
      for edit entry in row.entries {
        entry.value *= weight
        at = unknowns.freedoms[entry.column]
        if direction_of(at) is :rotation {
          entry.value /= levers[joint_of(at)] else panic("an unknown rotation turns a member")
        }
      }

      rows.push(row)
    }
  }

  rows
}

// How much a member's deformation counts for, which is 1 unless it's far from the origin. There the
// rounding of coordinates can put a small body out of line by more than `slack`, and this scales
// what that causes back to within it.
fn certainty(bar: Bar, body_size: F64, structure: Structure) -> F64 {
  (start, end) = (structure.joints[bar.start], structure.joints[bar.end])
  farthest = max(max(start.x.abs(), start.y.abs()), max(end.x.abs(), end.y.abs()))
  min(1.0, slack * body_size / (4.0 * F64.epsilon() * farthest))
}

fn movements_in(motion: [F64], freedoms: [Size], structure: Structure) -> List<Movement> {
  largest = motion.map(value => value.abs()).max() else panic("a prop has a column")
  var moving = List<Size>()
  for column, amount in motion {
    if amount.abs() > least_movement * largest { moving.push(column) }
  }

  moving.sort_by_int(column => freedoms[column])
  moving.map(column => Movement {
    joint: structure.joints[joint_of(freedoms[column])].name,
    direction: direction_of(freedoms[column]),
    is_positive: motion[column] > 0.0,
  })
}

fn restraint_at(at: Size, structure: Structure) -> Restraint {
  Restraint { joint: structure.joints[joint_of(at)].name, direction: direction_of(at) }
}
