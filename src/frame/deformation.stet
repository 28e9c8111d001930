// The ways that a member can deform.
//
// The textbook stiffness matrix of a member is the sum, over these, of stiffness × rowᵀ × row. A
// hinge takes one of them away, so no stiffness is ever left over from a subtraction.
import ./factor { Entry, Row }
import ./model { Hinges }
import ./structure { Bar, freedom }
import ./unknowns { Unknowns }

// Each is measured as a distance: a weighted sum of how much the member has lengthened, and of how
// far each end has turned from the line between the ends, times the length.
internal table Deformation | lengthening: F64 | start_turn: F64 | end_turn: F64 {
  stretch                  | 1.0              | 0.0             | 0.0
  arc                      | 0.0              | 1.0             | -1.0
  s_curve                  | 0.0              | 1.0             | 1.0
  start_bend               | 0.0              | 1.0             | 0.0
  end_bend                 | 0.0              | 0.0             | 1.0
}

internal fn deformations(hinges: Hinges) -> List<Deformation> {
  // No deformation resists the turning of a hinged end.
  claim every way in result { not hinges.at_start or way.start_turn == 0.0 }
  claim every way in result { not hinges.at_end or way.end_turn == 0.0 }

  match hinges {
    :neither => [:stretch, :arc, :s_curve]
    :start => [:stretch, :end_bend]
    :end => [:stretch, :start_bend]
    :both => [:stretch]
  }
}

// How much of this deformation comes from a unit of each unknown movement.
internal fn Deformation.row(self, bar: Bar, unknowns: Unknowns) -> Row {
  turns = @start_turn + @end_turn
  x = @lengthening * bar.cos + turns * bar.sin
  y = @lengthening * bar.sin - turns * bar.cos
  rates = [
    (freedom(bar.start, :x), -x),
    (freedom(bar.start, :y), -y),
    (freedom(bar.start, :rotation), @start_turn * bar.length),
    (freedom(bar.end, :x), x),
    (freedom(bar.end, :y), y),
    (freedom(bar.end, :rotation), @end_turn * bar.length),
  ]

  Row {
    entries: rates.filter_map(((at, value)) => Entry { column: try unknowns.columns[at], value }),
  }
}
