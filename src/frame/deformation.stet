// The ways that a member can deform, and the forces that they cause.
//
// The textbook stiffness matrix of a member is the sum, over these, of stiffness × rowᵀ × row. A
// hinge takes one of them away, so no stiffness is ever left over from a subtraction.
import ./factor { Entry, Row }
import ./force { EndForces, Force }
import ./model { Direction, Hinges }
import ./structure { Bar, Structure, freedom }
import ./unknowns { Unknowns }
import ./wide { Wide }

// Each is measured as a distance: a weighted sum of how much the member has lengthened, and of how
// far each end has turned from the line between the ends, times the length.
internal table Deformation | lengthening: F64 | start_turn: F64 | end_turn: F64 {
  stretch                  | 1.0              | 0.0             | 0.0
  arc                      | 0.0              | 1.0             | -1.0
  s_curve                  | 0.0              | 1.0             | 1.0
  start_bend               | 0.0              | 1.0             | 0.0
  end_bend                 | 0.0              | 0.0             | 1.0
}

internal fn deformations(hinges: Hinges) -> List<Deformation> {
  // No deformation resists the turning of a hinged end.
  claim every way in result { not hinges.at_start or way.start_turn == 0.0 }
  claim every way in result { not hinges.at_end or way.end_turn == 0.0 }

  match hinges {
    :neither => [:stretch, :arc, :s_curve]
    :start => [:stretch, :end_bend]
    :end => [:stretch, :start_bend]
    :both => [:stretch]
  }
}

// The force that it takes to cause a unit of this deformation.
internal fn Deformation.stiffness(self, bar: Bar) -> F64 {
  match self {
    :stretch => bar.ea / bar.length()
    :arc => bar.ei / bar.length().powi(3)
    :s_curve | :start_bend | :end_bend => 3.0 * bar.ei / bar.length().powi(3)
  }
}

// How much of this deformation comes from a unit of each unknown movement.
internal fn Deformation.row(self, bar: Bar, unknowns: Unknowns) -> Row {
  // By virtual work, that's the force which a unit of its own force puts on that freedom.
  forces = @unit_forces(bar.length())
  var entries = List<Entry>()
  for (joint, force) in [(bar.start, forces.start), (bar.end, forces.end)] {
    for direction in Direction.all {
      column = unknowns.columns[freedom(joint, direction)] else continue
      entries.push(Entry { column, value: force.turned(bar.cos, bar.sin).part(direction) })
    }
  }

  Row { entries }
}

// The forces on a member with no loads along it, given the movement of each freedom.
internal fn elastic_forces(bar: Bar, structure: Structure, movements: [Wide]) -> EndForces {
  var forces = EndForces {}
  for (way, force) in resistances(bar, Chord(bar, structure), movements) {
    forces += way.unit_forces(bar.length()) * force
  }

  forces
}

// Takes those same forces from the ones on each freedom, with 32 digits. Rounded to 16, a stiff
// member's would point slightly askew, and push on whatever is soft beside it.
internal fn subtract_elastic_forces(
  edit forces: [Wide],
  bar: Bar,
  structure: Structure,
  movements: [Wide],
) {
  chord = Chord(bar, structure)
  for (way, force) in resistances(bar, chord, movements) {
    share = force / bar.length()
    along = share * way.lengthening
    across = share * (way.start_turn + way.end_turn)
    fx = chord.run.scaled(along).plus(chord.rise.scaled(across))
    fy = chord.rise.scaled(along).minus(chord.run.scaled(across))
    for (joint, sign, turn) in [(bar.start, -1.0, way.start_turn), (bar.end, 1.0, way.end_turn)] {
      for i, part in [fx.scaled(sign), fy.scaled(sign), chord.square.scaled(share * turn)] {
        edit total = forces[freedom(joint, Direction.all[i])]
        total = total.minus(part)
      }
    }
  }
}

// The largest forces on a member that movements of these sizes can cause, whatever their signs.
internal fn elastic_sizes(bar: Bar, movements: [F64]) -> EndForces {
  var sizes = EndForces {}
  for way in deformations(bar.hinges) {
    unit = way.unit_forces(bar.length()).sizes()
    var amount = 0.0
    for (joint, force) in [(bar.start, unit.start), (bar.end, unit.end)] {
      weights = force.turned_sizes(bar.cos, bar.sin)
      for direction in Direction.all {
        amount += weights.part(direction) * movements[freedom(joint, direction)]
      }
    }

    sizes += unit * (way.stiffness(bar) * amount)
  }

  sizes
}

// The line from a member's start to its end, and the square of its length. These come from the
// exact coordinates and not the member's rounded direction, so that moving a stiff part of the
// frame as one body deforms nothing.
data Chord { run: Wide, rise: Wide, square: Wide }

fn Chord.new(bar: Bar, structure: Structure) -> Chord {
  run = Wide.sum(structure.joints[bar.end].x, -structure.joints[bar.start].x)
  rise = Wide.sum(structure.joints[bar.end].y, -structure.joints[bar.start].y)
  Chord { run, rise, square: run.times(run).plus(rise.times(rise)) }
}

// Each way that the member deforms, with the force that it takes to deform it so far.
fn resistances(bar: Bar, chord: Chord, movements: [Wide]) -> List<(Deformation, F64)> {
  Chord { run, rise, square } = chord
  shift_x = movements[freedom(bar.end, :x)].minus(movements[freedom(bar.start, :x)])
  shift_y = movements[freedom(bar.end, :y)].minus(movements[freedom(bar.start, :y)])

  // These distances are all multiplied by the length, which is divided out after they're combined.
  across = run.times(shift_y).minus(rise.times(shift_x))
  lengthening = run.times(shift_x).plus(rise.times(shift_y))
  start_turn = square.times(movements[freedom(bar.start, :rotation)]).minus(across)
  end_turn = square.times(movements[freedom(bar.end, :rotation)]).minus(across)

  deformations(bar.hinges).map(way => {
    bending = start_turn.scaled(way.start_turn).plus(end_turn.scaled(way.end_turn))
    amount = lengthening.scaled(way.lengthening).plus(bending).high / bar.length()
    (way, way.stiffness(bar) * amount)
  })
}

fn Deformation.unit_forces(self, length: F64) -> EndForces {
  shear = @start_turn + @end_turn
  EndForces {
    start: Force { fx: -@lengthening, fy: shear, moment: @start_turn * length },
    end: Force { fx: @lengthening, fy: -shear, moment: @end_turn * length },
  }
}
