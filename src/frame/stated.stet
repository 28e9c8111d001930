// What a model states, worked out from its names alone. Claims compare the library's answers with
// these, so they share none of its code, and are never built.
import ./model { Combination, Direction, JointLoad, LoadCase, Member, Model, Settlement, Support }

internal spec fn is_held_by(supports: [Support], joint: Str, direction: Direction) -> Bool {
  any support in supports { support.joint == joint and support.holds.has(direction) }
}

// Whether each of the case's settlements is in a direction that's held.
internal spec fn settles_only_supports(case: LoadCase, supports: [Support]) -> Bool {
  every settlement in case.settlements {
    is_held_by(supports, settlement.joint, settlement.direction)
  }
}

// Whether each of the combination's factors is for one of these cases.
internal spec fn names_only_cases(combination: Combination, cases: [LoadCase]) -> Bool {
  every name, _ in combination.factors {
    any case in cases { case.name == name }
  }
}

// Whether some member meets this joint with an end that isn't hinged.
internal spec fn is_rigid_at(members: [Member], joint: Str) -> Bool {
  any member in members {
    (member.start == joint and member.hinges is :neither | :end)
      or (member.end == joint and member.hinges is :neither | :start)
  }
}

// Whether some case puts a moment on this joint, where no member or support can resist one.
internal spec fn spins(model: Model, joint: Str) -> Bool {
  not is_rigid_at(model.members, joint)
    and not is_held_by(model.supports, joint, :rotation)
    and any case in model.cases { has_net_moment(case.joint_loads, joint) }
}

// Whether the moments on this joint add up to more than rounding can leave of ones that cancel.
internal spec fn has_net_moment(loads: [JointLoad], joint: Str) -> Bool {
  moment_on(0.0, loads, 1.0, joint).abs() > 1e-13 * moment_sizes_on(0.0, loads, 1.0, joint)
}

// Adds to `start` the moment of each load that's on this joint, times the factor.
internal spec fn moment_on(start: F64, loads: [JointLoad], factor: F64, joint: Str) -> F64 {
  last = loads.last() else return start
  before = moment_on(start, loads[..loads.size - 1], factor, joint)
  if last.joint == joint { before + last.moment * factor } else { before }
}

// The same, without their signs.
internal spec fn moment_sizes_on(start: F64, loads: [JointLoad], factor: F64, joint: Str) -> F64 {
  last = loads.last() else return start
  before = moment_sizes_on(start, loads[..loads.size - 1], factor, joint)
  if last.joint == joint { before + (last.moment * factor).abs() } else { before }
}

// How far a place settles in a case.
internal spec fn settled_in_case(case: LoadCase, joint: Str, direction: Direction) -> F64 {
  settled(0.0, case.settlements, 1.0, joint, direction)
}

internal spec fn settled_in_combination(
  combination: Combination,
  cases: [LoadCase],
  joint: Str,
  direction: Direction,
) -> F64 {
  settled_by_factors(combination.factors.entry_list(), cases, joint, direction)
}

// Adds to `start` each of the settlements that's in this place, times the factor. The order is part
// of the definition, since floats round.
internal spec fn settled(
  start: F64,
  settlements: [Settlement],
  factor: F64,
  joint: Str,
  direction: Direction,
) -> F64 {
  last = settlements.last() else return start
  before = settled(start, settlements[..settlements.size - 1], factor, joint, direction)
  is_here = last.joint == joint and last.direction == direction
  if is_here { before + last.amount * factor } else { before }
}

// How far a place settles in a combination with these factors.
internal spec fn settled_by_factors(
  factors: [MapEntry<Text, F64>],
  cases: [LoadCase],
  joint: Str,
  direction: Direction,
) -> F64 {
  last = factors.last() else return 0.0
  before = settled_by_factors(factors[..factors.size - 1], cases, joint, direction)
  case = cases.first_where(case => case.name == last.key) else return before
  settled(before, case.settlements, last.value, joint, direction)
}
