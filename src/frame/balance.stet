// Adds up the forces from outside the frame, to check that they cancel. This is plain statics, and
// shares nothing with the stiffness method whose answer it checks.
import ./force { Force }
import ./model { Direction }
import ./structure { Structure }

// The share of the forces on a frame that may be left unbalanced.
internal const tolerance = 1e-9

internal type Tally {
  pub readonly lever: F64,       // the length that compares a moment with a force
  pub readonly size: F64 = 0.0,  // all the forces' sizes added up, so that none cancel
  net: Force = Force {},         // with its moment about the pivot
  pivot: (F64, F64),
  softest: F64,
}

internal fn Tally.new(structure: Structure) -> Tally {
  // A pivot on the frame keeps the moments small, even if it's far from the origin.
  pivot = structure.joints.first().map(joint => (joint.x, joint.y)) else (0.0, 0.0)
  lever = structure.extent()
  stiffnesses = structure.bars.map(bar => {
    if bar.hinges is :both { bar.ea / lever } else { min(bar.ea / lever, bar.ei / lever.powi(3)) }
  })

  Tally { lever, pivot, softest: stiffnesses.min() else 0.0 }
}

// Adds a force that acts at a point, or at an offset from it.
internal fn Tally.add(edit self, force: Force, x: F64, y: F64, offset: (F64, F64) = (0.0, 0.0)) {
  @net += force
  @net.moment += (x - @pivot.0 + offset.0) * force.fy - (y - @pivot.1 + offset.1) * force.fx
  @size += force.fx.abs() + force.fy.abs() + force.moment.abs() / @lever
}

// A frame may follow a settlement with no force at all, and then its reactions are pure rounding,
// with nothing to be measured against. So a settlement counts toward the size, as the force that
// would move the softest member that far, if that member were as long as the frame.
internal fn Tally.add_settlement(edit self, direction: Direction, amount: F64) {
  @size += @softest * amount.abs() * if direction is :rotation { @lever } else { 1.0 }
}

// Nothing is balanced once a number has overflowed.
internal fn Tally.is_balanced(self) -> Bool {
  allowed = tolerance * @size
  (@size * @lever).is_finite()
    and @net.fx.abs() <= allowed
    and @net.fy.abs() <= allowed
    and @net.moment.abs() <= allowed * @lever
}
