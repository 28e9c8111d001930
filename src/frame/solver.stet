// The linear stiffness method: finds the movements at which every joint is in equilibrium.
import ./deformation { deformations, elastic_forces, subtract_elastic_forces }
import ./factor { Factor, Row }
import ./force { EndForces, Force }
import ./loading { Loading }
import ./model { Direction }
import ./structure { Structure, direction_of, joint_of }
import ./unknowns { Unknowns }
import ./wide { Wide }

// The factored stiffness matrix of a stable frame, which serves for all of its loadings.
internal type Solver { pub readonly unknowns: Unknowns, factor: Factor }

// The frame in one position.
internal data State {
  movements: List<Wide>,        // of each freedom
  end_forces: List<EndForces>,  // on each member
  unbalanced: List<Force>,      // on each joint, from its loads and members. A support takes it up
  error: F64,                   // the largest part of that which no support takes up
  drift: F64 = F64.infinity(),  // the largest movement in the step that led here
}

internal fn Solver.new(structure: Structure, take unknowns: Unknowns) -> Solver {
  claim result.unknowns.freedoms == (old unknowns).freedoms

  var rows = List<Row>()
  for bar in structure.bars {
    for way in deformations(bar.hinges) {
      var row = way.row(bar, unknowns)
      for edit entry in row.entries { entry.value *= way.stiffness(bar).sqrt() }
      rows.push(row)
    }
  }

  Solver { factor: Factor(unknowns.freedoms.size, rows), unknowns }
}

// Whether each freedom that isn't solved for is just where its settlement puts it.
internal spec fn Solver.leaves_settled(self, movements: [Wide], loading: Loading) -> Bool {
  movements.size == loading.settlements.size and every at, amount in loading.settlements {
    @unknowns.freedoms.has(at) or identical(movements[at].high, amount)
  }
}

// One step would be enough without rounding. The others solve for what it left unbalanced, for as
// long as that helps (iterative refinement). Progress shows in the forces where the frame is stiff,
// and in the movements where it's soft, so both are watched. An overflow counts as no progress.
internal fn Solver.solve(self, structure: Structure, loading: Loading) -> State {
  claim @leaves_settled(result.movements, loading)

  // The loads are gathered at the joints just once, so that no step chases their rounding.
  locked = @state_at(List.filled(loading.settlements.size, Wide { high: 0.0 }), structure, loading)
  loads = locked.unbalanced.flat_map(force => {
    Direction.all.map(direction => Wide { high: force.part(direction) })
  })

  var movements = loading.settlements.map(amount => Wide { high: amount })
  _ = @step(edit movements, loads, structure, loading)

  var least_force = F64.infinity(), least_shift = F64.infinity()
  loop {
    step = @step(edit movements, loads, structure, loading)
    if not (step.force < least_force / 2.0 or step.shift < least_shift / 2.0) {
      return State { ..@state_at(movements, structure, loading), drift: step.shift }
    }

    least_force = min(least_force, step.force)
    least_shift = min(least_shift, step.shift)
  }
}

// The largest force that one step took up, and the largest movement that it made.
data Step { force: F64, shift: F64 }

// Moves the joints to take up the part of the loads that the members don't yet resist.
fn Solver.step(
  self,
  edit movements: List<Wide>,
  loads: [Wide],
  structure: Structure,
  loading: Loading,
) -> Step {
  claim if @leaves_settled(old movements, loading) { @leaves_settled(movements, loading) }

  var forces = copy loads
  for bar in structure.bars {
    subtract_elastic_forces(edit forces, bar, structure, movements)
  }

  var step = Step { force: 0.0, shift: 0.0 }
  for column, change in @factor.solve(@unknowns.freedoms.map(at => forces[at].high)) {
    at = @unknowns.freedoms[column]
    movements[at] = movements[at].plus(Wide { high: change })
    step.force = max(step.force, forces[at].high.abs() / lever_at(at, loading))
    step.shift = max(step.shift, change.abs() * lever_at(at, loading))
  }

  step
}

// Turns a rotation into a distance, and a moment into a force, so that they can be compared.
fn lever_at(at: Size, loading: Loading) -> F64 {
  if direction_of(at) is :rotation { loading.tally.lever } else { 1.0 }
}

fn Solver.state_at(
  self,
  take movements: List<Wide>,
  structure: Structure,
  loading: Loading,
) -> State {
  claim identical(result.movements, old movements)

  end_forces = List.filled_by(structure.bars.size, i => {
    bar = structure.bars[i]
    locked = loading.on_bars[i].locked_forces(bar.length, bar.hinges)
    locked + elastic_forces(bar, structure, movements)
  })

  var unbalanced = loading.on_joints
  for i, bar in structure.bars {
    unbalanced[bar.start] -= end_forces[i].start.turned(bar.cos, bar.sin)
    unbalanced[bar.end] -= end_forces[i].end.turned(bar.cos, bar.sin)
  }

  var error = 0.0
  for at in @unknowns.freedoms {
    error =
      max(error, unbalanced[joint_of(at)].part(direction_of(at)).abs() / lever_at(at, loading))
  }

  State { movements, end_forces, unbalanced, error }
}
