// The linear stiffness method: finds the movements at which every joint is in equilibrium.
import ./deformation { deformations, elastic_forces }
import ./factor { Factor, Row }
import ./force { EndForces, Force }
import ./loading { Loading }
import ./structure { Structure, direction_of, joint_of }
import ./unknowns { Unknowns }
import ./wide { Wide }

// The factored stiffness matrix of a stable frame, which serves for all of its loadings.
internal type Solver { unknowns: Unknowns, factor: Factor }

// The frame in one position.
internal data State {
  movements: List<Wide>,        // of each freedom
  end_forces: List<EndForces>,  // on each member
  unbalanced: List<Force>,      // on each joint, from its loads and members. A support takes it up
  error: F64,                   // the largest part of that which no support takes up
}

internal fn Solver.new(structure: Structure, take unknowns: Unknowns) -> Solver {
  var rows = List<Row>()
  for bar in structure.bars {
    for way in deformations(bar.hinges) {
      var row = way.row(bar, unknowns)
      for edit entry in row.entries { entry.value *= way.stiffness(bar).sqrt() }
      rows.push(row)
    }
  }

  Solver { factor: Factor(unknowns.freedoms.size, rows), unknowns }
}

// One step would be enough without rounding. The others solve for what it left unbalanced, for as
// long as that helps (iterative refinement).
internal fn Solver.solve(self, structure: Structure, loading: Loading) -> State {
  locked = @state_at(loading.settlements.map(amount => Wide { high: amount }), structure, loading)
  var best = @step(locked, structure, loading)
  loop {
    next = @step(best, structure, loading)
    is_better = next.error < best.error / 2.0  // This is false after an overflow, too.
    if not is_better { return best }
    best = next
  }
}

fn Solver.step(self, state: State, structure: Structure, loading: Loading) -> State {
  forces = @unknowns.freedoms.map(at => state.unbalanced[joint_of(at)].part(direction_of(at)))
  var movements = state.movements
  for column, change in @factor.solve(forces) {
    edit movement = movements[@unknowns.freedoms[column]]
    movement = movement.plus(Wide { high: change })
  }

  @state_at(movements, structure, loading)
}

fn Solver.state_at(
  self,
  take movements: List<Wide>,
  structure: Structure,
  loading: Loading,
) -> State {
  end_forces = List.filled_by(structure.bars.size, i => {
    bar = structure.bars[i]
    locked = loading.on_bars[i].locked_forces(bar.length, bar.hinges)
    locked + elastic_forces(bar, structure, movements)
  })

  var unbalanced = loading.on_joints
  for i, bar in structure.bars {
    unbalanced[bar.start] -= end_forces[i].start.turned(bar.cos, bar.sin)
    unbalanced[bar.end] -= end_forces[i].end.turned(bar.cos, bar.sin)
  }

  var error = 0.0
  for at in @unknowns.freedoms {
    lever = if direction_of(at) is :rotation { loading.tally.lever } else { 1.0 }
    error = max(error, unbalanced[joint_of(at)].part(direction_of(at)).abs() / lever)
  }

  State { movements, end_forces, unbalanced, error }
}
