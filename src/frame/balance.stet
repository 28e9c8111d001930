// Adds up the forces from outside the frame, to check that they cancel. This is plain statics, and
// shares nothing with the stiffness method whose answer it checks.
import ./force { Force }
import ./model { Direction }
import ./structure { Structure }

// The share of the forces on a frame that may be left unbalanced.
internal const tolerance = 1e-9

internal type Tally {
  pub readonly lever: F64,  // the length that compares a moment with a force
  pivot: (F64, F64),
  softest: F64,           // the least stiffness of any member, if it were as long as the lever
  net: Force = Force {},  // with its moment about the pivot

  // Sizes, which are added up so that none cancel.
  loads: F64 = 0.0,
  reactions: F64 = 0.0,
  settlements: F64 = 0.0,
}

internal fn Tally.new(structure: Structure) -> Tally {
  // A pivot on the frame keeps the moments small, even if it's far from the origin.
  first = structure.is_reached.find(true)
  pivot = first.map(at => (structure.joints[at].x, structure.joints[at].y)) else (0.0, 0.0)
  lever = structure.extent()
  stiffnesses = structure.bars.map(bar => {
    if bar.hinges is :both { bar.ea / lever } else { min(bar.ea / lever, bar.ei / lever.powi(3)) }
  })

  Tally { lever, pivot, softest: stiffnesses.min() else 0.0 }
}

// Where the forces on a joint are counted. If no member reaches it, its load and its reaction
// cancel wherever it is. So they're put on the pivot, or far off their rounding would swamp the
// rest.
internal fn Tally.place_of(self, joint: Size, structure: Structure) -> (F64, F64) {
  if not structure.is_reached[joint] { return @pivot }
  (structure.joints[joint].x, structure.joints[joint].y)
}

// Adds a load that acts at a point, or at an offset from it.
internal fn Tally.add_load(
  edit self,
  force: Force,
  x: F64,
  y: F64,
  offset: (F64, F64) = (0.0, 0.0),
) {
  @net += moved(force, x - @pivot.0 + offset.0, y - @pivot.1 + offset.1)
  @loads += @size_of(force)
}

internal fn Tally.add_reaction(edit self, force: Force, x: F64, y: F64) {
  @net += moved(force, x - @pivot.0, y - @pivot.1)
  @reactions += @size_of(force)
}

internal fn Tally.add_settlement(edit self, direction: Direction, amount: F64) {
  @settlements += amount.abs() * if direction is :rotation { @lever } else { 1.0 }
}

// The force that an imbalance is measured against.
//
// A frame may follow a settlement with no force at all, and then its reactions are pure rounding.
// So where there are no loads, the force that would move the softest member that far stands in for
// them.
internal fn Tally.size(self) -> F64 {
  is_only_settling = @loads == 0.0 and @settlements > 0.0
  @reactions + if is_only_settling { @softest * @settlements } else { @loads }
}

// Nothing is balanced once a number has overflowed.
internal fn Tally.is_balanced(self) -> Bool {
  allowed = tolerance * @size()
  (@size() * @lever).is_finite()
    and @net.fx.abs() <= allowed
    and @net.fy.abs() <= allowed
    and @net.moment.abs() <= allowed * @lever
}

fn Tally.size_of(self, force: Force) -> F64 {
  force.fx.abs() + force.fy.abs() + force.moment.abs() / @lever
}

// What a force at (x, y) comes to at (0, 0).
fn moved(force: Force, x: F64, y: F64) -> Force {
  Force { ..force, moment: force.moment + x * force.fy - y * force.fx }
}
