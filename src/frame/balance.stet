// Adds up the forces from outside the frame, to check that they cancel. This is plain statics, and
// shares nothing with the stiffness method whose answer it checks.
import ./force { Force }
import ./model { Direction }
import ./structure { Bar, Structure }

// The share of the forces on a frame that may be left unbalanced.
internal const tolerance = 1e-9

internal type Tally {
  pub readonly lever: F64,  // the length that compares a moment with a force
  pivot: (F64, F64),
  softest: F64,           // the least stiffness of any member, if it were as long as the lever
  net: Force = Force {},  // with its moment about the pivot

  // Sizes, which are added up so that none cancel.
  loads: F64 = 0.0,
  reactions: F64 = 0.0,
  settlements: F64 = 0.0,
}

internal fn Tally.new(structure: Structure) -> Tally {
  // A pivot on the frame keeps the moments small, even if it's far from the origin.
  first = structure.is_reached.find(true)
  pivot = first.map(at => (structure.joints[at].x, structure.joints[at].y)) else (0.0, 0.0)
  lever = structure.extent()
  stiffnesses = structure.bars.map(bar => {
    if bar.hinges is :both { bar.ea / lever } else { min(bar.ea / lever, bar.ei / lever.powi(3)) }
  })

  Tally { lever, pivot, softest: stiffnesses.min() else 0.0 }
}

internal fn Tally.add_joint_load(edit self, structure: Structure, joint: Size, force: Force) {
  @loads += @count(force, @arm_to(structure, joint))
}

// Adds a load that's `at` from a member's start. Its force is in the frame's axes.
internal fn Tally.add_member_load(
  edit self,
  structure: Structure,
  bar: Bar,
  at: F64,
  force: Force,
) {
  (x, y) = @arm_to(structure, bar.start)
  @loads += @count(force, (x + at * bar.cos, y + at * bar.sin))
}

internal fn Tally.add_reaction(edit self, structure: Structure, joint: Size, force: Force) {
  @reactions += @count(force, @arm_to(structure, joint))
}

internal fn Tally.add_settlement(edit self, direction: Direction, amount: F64) {
  @settlements += amount.abs() * if direction is :rotation { @lever } else { 1.0 }
}

// The force that an imbalance is measured against.
//
// A frame may follow a settlement with no force at all, and then its reactions are pure rounding.
// So where there are no loads, the force that would move the softest member that far stands in for
// them.
internal fn Tally.size(self) -> F64 {
  is_only_settling = @loads == 0.0 and @settlements > 0.0
  @reactions + if is_only_settling { @softest * @settlements } else { @loads }
}

// Nothing is balanced once a number has overflowed.
internal fn Tally.is_balanced(self) -> Bool {
  allowed = tolerance * @size()
  (@size() * @lever).is_finite()
    and @net.fx.abs() <= allowed
    and @net.fy.abs() <= allowed
    and @net.moment.abs() <= allowed * @lever
}

// Where a joint's forces are counted, from the pivot. If no member reaches it, its load and its
// reaction cancel wherever it is. So they get no arm, or far off their rounding would swamp the
// rest.
fn Tally.arm_to(self, structure: Structure, joint: Size) -> (F64, F64) {
  if not structure.is_reached[joint] { return (0.0, 0.0) }
  (structure.joints[joint].x - @pivot.0, structure.joints[joint].y - @pivot.1)
}

// Adds a force at the end of this arm to the net force, and returns its size.
fn Tally.count(edit self, force: Force, arm: (F64, F64)) -> F64 {
  @net += Force { ..force, moment: force.moment + arm.0 * force.fy - arm.1 * force.fx }
  force.fx.abs() + force.fy.abs() + force.moment.abs() / @lever
}
