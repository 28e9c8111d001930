// Estimates how much of each result may be rounding.
//
// A result's size doesn't tell: 10 may be exact beside 1e16, and 1e-15 may be all rounding. So the
// frame is disturbed as rounding disturbs it, only more, to see how far each result moves. A huge
// force then casts doubt on just the results that it reaches.
import random { Rng }
import ./deformation { elastic_forces, elastic_sizes }
import ./force { EndForces, Force }
import ./loading { Loading }
import ./member_loads { MemberLoads, Point }
import ./model { Direction }
import ./solver { Solver, State }
import ./structure { Bar, Structure, freedom }
import ./wide { Wide }

// The share of each force and settlement that's in doubt. It's several hundred roundings.
const doubt = 1e-13

// A random disturbance may happen to leave a result alone, but two hardly ever both do.
const trials = 2

// A result that's no larger than its counterpart here may be nothing but rounding, and is best
// shown as zero. The lists are in the same order as the response's.
pub data Noise {
  displacements: List<JointNoise>,
  reactions: List<Force>,
  members: List<MemberNoise>,
}

pub data JointNoise { x: F64, y: F64, rotation: F64 }

// These hold for every section of the member.
pub data MemberNoise { axial: F64, shear: F64, moment: F64 }

// The estimate can run high where a member is all but rigid. So it's never taken to be more than
// `doubt` of the frame's total force, or of its largest movement.
internal fn Noise.new(
  errors: ErrorEstimate,
  structure: Structure,
  total: F64,
  largest_movement: F64,
) -> Noise {
  lever = structure.extent()
  (most_force, most_distance) = (doubt * total, doubt * largest_movement)
  var noise = Noise { displacements: [], reactions: [], members: [] }
  for at, force in errors.on_joints {
    noise.displacements.push(JointNoise {
      x: min(errors.movements[freedom(at, :x)], most_distance),
      y: min(errors.movements[freedom(at, :y)], most_distance),
      rotation: min(errors.movements[freedom(at, :rotation)], most_distance / lever),
    })

    if structure.is_supported(at) { noise.reactions.push(at_most(force, most_force, lever)) }
  }

  for force in errors.in_bars {
    Force { fx, fy, moment } = at_most(force, most_force, lever)
    noise.members.push(MemberNoise { axial: fx, shear: fy, moment })
  }

  noise
}

fn at_most(sizes: Force, most: F64, lever: F64) -> Force {
  Force {
    fx: min(sizes.fx, most),
    fy: min(sizes.fy, most),
    moment: min(sizes.moment, most * lever),
  }
}

// The sizes of the errors that rounding may have left in a State.
internal type ErrorEstimate {
  movements: List<F64>,      // of each freedom
  on_joints: List<Force>,    // in the sum of the forces on each joint
  in_bars: List<Force>,      // anywhere along each member, in its own axes
  shifts: List<List<Wide>>,  // of each freedom in each trial, with their signs
}

internal fn ErrorEstimate.new(
  state: State,
  solver: Solver,
  structure: Structure,
  loading: Loading,
) -> ErrorEstimate {
  // Movements have 16 more digits than forces, so their own rounding counts for that much less.
  last_digits = state.movements.map(moved => doubt * F64.epsilon() * moved.high.abs())

  // The errors at each member's ends. These first ones, and `askew`, disturb the frame.
  var ends = List.filled_by(structure.bars.size, i => {
    bar = structure.bars[i]
    locked_sizes(loading.on_bars[i], bar) * doubt + elastic_sizes(bar, last_digits)
  })

  askew = List.filled_by(ends.size, i => {
    ends[i] + askew_sizes(state.end_forces[i], structure.bars[i], structure)
  })

  strays = on_joints(askew, structure, loading)
  var movements = List.filled(state.movements.size, 0.0)
  disturbed = List.filled_by(trials, i => disturb(i, strays, state, solver, structure, loading))
  for shifts in disturbed {
    for at, shift in shifts { movements[at] += shift.high.abs() }
    for i, bar in structure.bars { ends[i] += elastic_forces(bar, structure, shifts).sizes() }
  }

  // A member's own forces are rounded too, and so was the solver's last step.
  last_step = movements.map(shift => F64.epsilon() * shift)
  for i, bar in structure.bars {
    ends[i] += end_sizes(state.end_forces[i], bar) * doubt + elastic_sizes(bar, last_step)
  }

  ErrorEstimate {
    movements,
    on_joints: on_joints(ends, structure, loading),
    in_bars: List.filled_by(ends.size, i => along(structure.bars[i], ends[i])),
    shifts: disturbed,
  }
}

// The error in a weighted sum of movements, whose sizes add up to `size`. The disturbances are
// measured in the same way, so what those movements' errors have in common casts no doubt on it.
internal fn ErrorEstimate.of_measure(
  self,
  size: F64,
  largest_movement: F64,
  measure: fn([Wide]) -> F64,
) -> F64 {
  last_digits = doubt * F64.epsilon() * size
  min(@shifts.sum(shifts => measure(shifts).abs()) + last_digits, doubt * largest_movement)
}

// How far rounding may have moved a member's middle from the line between its ends, in its own
// axes.
internal data OffsetNoise { along: F64, across: F64 }
pub OffsetNoise is vector

// The noise in a sum of the two parts, with these weights.
internal fn OffsetNoise.weighted(self, along: F64, across: F64) -> F64 {
  @along * along.abs() + @across * across.abs()
}

// It's never taken to be more than `doubt` of the frame's largest movement, plus what the doubt in
// the member's own loads could move it by.
internal fn ErrorEstimate.of_offset(
  self,
  position: Size,
  bar: Bar,
  loads: MemberLoads,
  largest_movement: F64,
) -> OffsetNoise {
  var doubtful = Force {}
  for point in loads.as_points(bar.length()) {
    // On a slope, one part of a load may be nothing but the rounding of the other.
    Force { fx, fy, moment } = point.force.sizes()
    (pull, push) = (min(fx, doubt * (fx + fy)), min(fy, doubt * (fx + fy)))
    doubtful += Force { fx: pull, fy: push, moment: doubt * moment + push * bar.length() }
  }

  (error, most) = (largest_offset(@in_bars[position], bar), largest_offset(doubtful, bar))
  most_distance = doubt * largest_movement
  OffsetNoise {
    // Without loads it stretches evenly, whatever its force.
    along: if loads.is_empty() { 0.0 } else { min(error.along, most_distance + most.along) },
    across: min(error.across, most_distance + most.across),
  }
}

// How far an axial force and a moment of up to these sizes can move a member's middle.
fn largest_offset(sizes: Force, bar: Bar) -> OffsetNoise {
  OffsetNoise {
    along: sizes.fx / bar.ea * bar.length() / 4.0,
    across: if bar.ei > 0.0 { sizes.moment / bar.ei * bar.length().powi(2) / 8.0 } else { 0.0 },
  }
}

// How far each freedom moves under stray forces of up to these sizes, while each member's forces
// and each settlement are a little off too.
fn disturb(
  trial: Int,
  strays: [Force],
  state: State,
  solver: Solver,
  structure: Structure,
  loading: Loading,
) -> List<Wide> {
  var rng = random.new(trial)
  var pushes = List.filled_by(strays.size, at => {
    // A joint that no member reaches draws nothing, so the others' draws don't depend on it.
    if not structure.is_reached[at] { return Force {} }
    Force {
      fx: strays[at].fx * either_way(edit rng),
      fy: strays[at].fy * either_way(edit rng),
      moment: strays[at].moment * either_way(edit rng),
    }
  })

  // The error in a member's forces is itself in balance. So a rigid member takes up its own,
  // however large, and doesn't push on what's soft beside it.
  for i, bar in structure.bars {
    error = state.end_forces[i] * (doubt * either_way(edit rng))
    pushes[bar.start] += error.start.turned(bar.cos, bar.sin)
    pushes[bar.end] += error.end.turned(bar.cos, bar.sin)
  }

  // Equal settlements round alike, and so don't strain a rigid member that's between them.
  var shifts = List.filled_by(loading.settlements.size, at => {
    var alike = random.new(i128(loading.settlements[at].bits()) + trial)
    Wide { high: doubt * loading.settlement_sizes[at] * either_way(edit alike) }
  })

  forces =
    pushes.flat_map(push => Direction.all.map(direction => Wide { high: push.part(direction) }))
  _ = solver.step(edit shifts, forces, structure, loading)
  shifts
}

fn either_way(edit rng: Rng) -> F64 { 2.0 * rng.float() - 1.0 }

// Rounded coordinates put a sloping member slightly askew, and its forces with it. Those errors
// aren't in balance and can reach far, so they're taken at just a few dozen times their real size.
fn askew_sizes(forces: EndForces, bar: Bar, structure: Structure) -> EndForces {
  if bar.cos == 0.0 or bar.sin == 0.0 { return EndForces {} }
  (start, end) = (structure.joints[bar.start], structure.joints[bar.end])
  angle =
    8.0 * [start.x, start.y, end.x, end.y].map(value => last_place(value)).sum() / bar.length()
  EndForces { start: across(forces.start), end: across(forces.end) } * angle
}

fn across(force: Force) -> Force { Force { fx: force.fy.abs(), fy: force.fx.abs() } }

// How far a number may have been rounded. One such as 4 or 2.5, whose last bits are all 0, wasn't.
fn last_place(value: F64) -> F64 {
  if value.bits() % 65536 == 0 { 0.0 } else { F64.epsilon() * value.abs() }
}

// Without hinges, each end's moment is a sum of two, which may be as large as the other end's.
fn end_sizes(forces: EndForces, bar: Bar) -> EndForces {
  var sizes = forces.sizes()
  both = sizes.start.moment + sizes.end.moment
  if bar.hinges is :neither { (sizes.start.moment, sizes.end.moment) = (both, both) }
  sizes
}

// The fixed-end forces of a member's loads, added so that none cancel.
fn locked_sizes(loads: MemberLoads, bar: Bar) -> EndForces {
  var sizes = EndForces {}
  for point in loads.as_points(bar.length()) {
    // On a slope, turning a load into the member's axes has mixed the rounding of its two parts.
    force = point.force.sizes().turned_sizes(bar.cos, bar.sin).turned_sizes(bar.cos, bar.sin)
    sizes += Point { at: point.at, force }.locked_forces(bar.length(), bar.hinges).sizes()
  }

  sizes
}

// Adds up the errors at each joint, from its loads and from these at its members' ends.
fn on_joints(ends: [EndForces], structure: Structure, loading: Loading) -> List<Force> {
  var sums = loading.load_sizes.map(size => size * doubt)
  for i, bar in structure.bars {
    sums[bar.start] += ends[i].start.turned_sizes(bar.cos, bar.sin)
    sums[bar.end] += ends[i].end.turned_sizes(bar.cos, bar.sin)
  }

  sums
}

// The errors anywhere along a member, given those at its ends.
fn along(bar: Bar, ends: EndForces) -> Force {
  both = ends.start + ends.end
  shear = both.fy + both.moment / bar.length()
  Force { fx: both.fx, fy: shear, moment: shear * bar.length() }
}
