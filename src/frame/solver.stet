// The linear stiffness method: finds the movements at which every joint is in equilibrium.
import random
import ./deformation { deformations, elastic_forces, subtract_elastic_forces }
import ./factor { Factor, Row }
import ./force { EndForces, Force }
import ./loading { Loading }
import ./model { Direction }
import ./structure { Bar, Structure, direction_of, joint_of }
import ./unknowns { Unknowns }
import ./wide { Wide }

// The factored stiffness matrix of a stable frame, which serves for all of its loadings.
internal type Solver {
  pub readonly unknowns: Unknowns,
  pub readonly bars: Frozen<List<Bar>>,  // one copy, which every response shares
  factor: Factor,
  stiffness_ratio: F64,  // the greatest stiffness of any member over the least
}

// The frame in one position.
internal data State {
  movements: List<Wide>,        // of each freedom
  end_forces: List<EndForces>,  // on each member
  unbalanced: List<Force>,      // on each joint, from its loads and members. A support takes it up
  error: F64,                   // the largest part of that which no support takes up
  drift: F64 = F64.infinity(),  // how far a joint may still be from its place
}

internal fn Solver.new(structure: Structure, take unknowns: Unknowns) -> Solver {
  claim result.unknowns.freedoms == (old unknowns).freedoms

  var rows = List<Row>(), softest = F64.infinity(), stiffest = 0.0
  for bar in structure.bars {
    for way in deformations(bar.hinges) {
      stiffness = way.stiffness(bar)
      var row = way.row(bar, unknowns)
      for edit entry in row.entries { entry.value *= stiffness.sqrt() }
      rows.push(row)
      softest = min(softest, stiffness)
      stiffest = max(stiffest, stiffness)
    }
  }

  Solver {
    factor: Factor(unknowns.freedoms.size, rows),
    unknowns,
    bars: Frozen.of(structure.bars),
    stiffness_ratio: stiffest / softest,
  }
}

// Whether each freedom that isn't solved for is just where its settlement puts it.
internal spec fn Solver.leaves_settled(self, movements: [Wide], loading: Loading) -> Bool {
  movements.size == loading.settlements.size and every at, amount in loading.settlements {
    @unknowns.freedoms.has(at) or identical(movements[at].high, amount)
  }
}

// One step would be enough without rounding. The others solve for what it left unbalanced, for as
// long as that helps (iterative refinement). Progress shows in the forces where the frame is stiff,
// and in the movements where it's soft, so both are watched. An overflow counts as no progress.
internal fn Solver.solve(self, structure: Structure, loading: Loading) -> State {
  claim @leaves_settled(result.movements, loading)

  // The loads are gathered at the joints just once, so that no step chases their rounding.
  locked = @state_at(List.filled(loading.settlements.size, Wide { high: 0.0 }), structure, loading)
  loads = locked.unbalanced.flat_map(force => {
    Direction.all.map(direction => Wide { high: force.part(direction) })
  })

  var movements = loading.settlements.map(amount => Wide { high: amount })
  _ = @step(edit movements, loads, structure, loading)

  var least_force = F64.infinity(), least_shift = F64.infinity()
  loop {
    step = @step(edit movements, loads, structure, loading)
    if not (step.force < least_force / 2.0 or step.shift < least_shift / 2.0) {
      return State {
        ..@state_at(movements, structure, loading),
        drift: @drift_after(step, loading),
      }
    }

    least_force = min(least_force, step.force)
    least_shift = min(least_shift, step.shift)
  }
}

// The largest force that one step took up, and the largest movement that it made.
internal data Step { force: F64, shift: F64 }

// Moves the joints to take up the part of the loads that the members don't yet resist.
internal fn Solver.step(
  self,
  edit movements: List<Wide>,
  loads: [Wide],
  structure: Structure,
  loading: Loading,
) -> Step {
  claim if @leaves_settled(old movements, loading) { @leaves_settled(movements, loading) }

  var forces = copy loads
  for bar in structure.bars {
    subtract_elastic_forces(edit forces, bar, structure, movements)
  }

  var step = Step { force: 0.0, shift: 0.0 }
  for column, change in @factor.solve(@unknowns.freedoms.map(at => forces[at].high)) {
    at = @unknowns.freedoms[column]
    movements[at] = movements[at].plus(Wide { high: change })
    step.force = max(step.force, forces[at].high.abs() / lever_at(at, loading))
    step.shift = max(step.shift, change.abs() * lever_at(at, loading))
  }

  step
}

// Estimates how far the joints may still be from their place. A short last step isn't enough to
// go by, since rounding can hide a soft part's distance in two ways.
fn Solver.drift_after(self, step: Step, loading: Loading) -> F64 {
  // The step's rounding is like a stray force on every joint, which may move a soft part far.
  var rng = random.new(1), stray = 0.0
  forces = @unknowns.freedoms.map(at => {
    step.force * F64.epsilon() * (2.0 * rng.float() - 1.0) * lever_at(at, loading)
  })

  for column, change in @factor.solve(forces) {
    stray = max(stray, change.abs() * lever_at(@unknowns.freedoms[column], loading))
  }

  // The factor's rounding can make a soft part seem as stiff as the stiffest one's 32nd digit, and
  // then a step takes it only that share of the way.
  (step.shift + stray) * max(1.0, @stiffness_ratio * F64.epsilon().powi(2))
}

// Turns a rotation into a distance, and a moment into a force, so that they can be compared.
fn lever_at(at: Size, loading: Loading) -> F64 {
  if direction_of(at) is :rotation { loading.tally.lever } else { 1.0 }
}

fn Solver.state_at(
  self,
  take movements: List<Wide>,
  structure: Structure,
  loading: Loading,
) -> State {
  claim identical(result.movements, old movements)

  end_forces = List.filled_by(structure.bars.size, i => {
    bar = structure.bars[i]
    locked = loading.on_bars[i].locked_forces(bar.length(), bar.hinges)
    locked + elastic_forces(bar, structure, movements)
  })

  var unbalanced = loading.on_joints
  for i, bar in structure.bars {
    unbalanced[bar.start] -= end_forces[i].start.turned(bar.cos, bar.sin)
    unbalanced[bar.end] -= end_forces[i].end.turned(bar.cos, bar.sin)
  }

  var error = 0.0
  for at in @unknowns.freedoms {
    error =
      max(error, unbalanced[joint_of(at)].part(direction_of(at)).abs() / lever_at(at, loading))
  }

  State { movements, end_forces, unbalanced, error }
}
