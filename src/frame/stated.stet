// What a model states, worked out from its names alone. Claims compare the library's answers with
// these, so they share none of its code, and are never built.
import ./model { Combination, Direction, LoadCase, Settlement, Support }

internal spec fn is_held_by(supports: [Support], joint: Str, direction: Direction) -> Bool {
  any support in supports { support.joint == joint and support.holds.has(direction) }
}

// How far a place settles in a case.
internal spec fn settled_in_case(case: LoadCase, joint: Str, direction: Direction) -> F64 {
  settled(0.0, case.settlements, 1.0, joint, direction)
}

internal spec fn settled_in_combination(
  combination: Combination,
  cases: [LoadCase],
  joint: Str,
  direction: Direction,
) -> F64 {
  settled_by_factors(combination.factors.entry_list(), cases, joint, direction)
}

// Adds to `start` each of the settlements that's in this place, times the factor. The order is part
// of the definition, since floats round.
internal spec fn settled(
  start: F64,
  settlements: [Settlement],
  factor: F64,
  joint: Str,
  direction: Direction,
) -> F64 {
  last = settlements.last() else return start
  before = settled(start, settlements[..settlements.size - 1], factor, joint, direction)
  is_here = last.joint == joint and last.direction == direction
  if is_here { before + last.amount * factor } else { before }
}

// How far a place settles in a combination with these factors.
internal spec fn settled_by_factors(
  factors: [MapEntry<Text, F64>],
  cases: [LoadCase],
  joint: Str,
  direction: Direction,
) -> F64 {
  last = factors.last() else return 0.0
  before = settled_by_factors(factors[..factors.size - 1], cases, joint, direction)
  case = cases.first_where(case => case.name == last.key) else return before
  settled(before, case.settlements, last.value, joint, direction)
}
