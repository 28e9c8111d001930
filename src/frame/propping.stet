// The search for mechanisms: props a frame wherever it moves freely, until it stands. Each prop
// then stands for one mechanism.
import math
import random { Rng }
import ./factor { Entry, Factor, Row }

// A motion is free if it deforms the members by less than this share of its own size. That's far
// above rounding, so three hinges on a sloping line still count as in line.
internal const slack = 1e-9

// A joint takes part in a motion if it moves by more than this share of the largest movement.
internal const least_movement = 1e-7

// Unknowns that no member ties to any others, with their equations.
internal type Part {
  pub readonly freedoms: List<Size>,    // the freedom in each column
  pub readonly props: List<Size> = [],  // the columns that have been propped, each with a row too
  rows: List<Row>,
  factor: Factor,
  is_known_to_stand: Bool = false,
}

// Returns the frame's parts, with enough props for each to stand, or no parts if it needs no props.
//
// Each try at finding a prop solves all of the equations that it's given, so thousands of loose
// joints would take minutes in a whole frame. The search begins there all the same, since splitting
// would change which supports are suggested. It goes on in each part once the budget is spent.
internal fn propped_parts(freedoms: [Size], take rows: List<Row>, budget: Size) -> List<Part> {
  factor = Factor(freedoms.size, rows, damping: slack)
  var whole = Part { freedoms, rows, factor }, rng = random.new(1)
  whole.prop_up(whole.tries_within(budget), edit rng)
  if whole.props.is_empty() { return [] }

  // A frame that already stands is split too, since it's cheaper to push a prop in a small part.
  var parts = whole.split()
  for edit part in parts { part.prop_up(part.freedoms.size, edit rng) }

  parts
}

// A budget counts the factor's entries that the tries go through. There's always a first try, which
// is all that a sound frame needs.
fn Part.tries_within(self, budget: Size) -> Int {
  cost = @factor.entry_count() + 1  // The factor is empty if every freedom is held.
  1 + budget / cost
}

// Props the part wherever it moves most, until it stands or has had this many tries.
fn Part.prop_up(edit self, tries: Int, edit rng: Rng) {
  if @is_known_to_stand { return }
  for _ in 0..tries {
    motion = free_motion(@factor, @freedoms.map(_ => rng.float() - 0.5)) else {
      @is_known_to_stand = true
      return
    }

    column = motion.find_max_by(value => value.abs()) else panic("an empty motion isn't free")
    prop = Row { entries: [Entry { column, value: 1.0 }] }
    @factor.add_row(prop)
    @rows.push(prop)
    @props.push(column)
  }
}

// Cuts the columns wherever no row runs across. That's sound in any order of the columns, but it
// only separates every loose piece because `Unknowns` keeps each one's columns together.
fn Part.split(self) -> List<Part> {
  var last_columns = List.filled_by(@freedoms.size, column => column)
  for row in @rows {
    first = row.first_column() else continue
    for entry in row.entries { last_columns[first] = max(last_columns[first], entry.column) }
  }

  // `places` has each column's part, and its column there.
  var parts = List<Part>(), places = List<(Size, Size)>(), from = 0, to = 0
  for column, last in last_columns {
    places.push((parts.size, column - from))
    to = max(to, last + 1)
    if to == column + 1 {
      (freedoms, factor) = (@freedoms[from..to], @factor.block(from, to))
      parts.push(Part { freedoms, rows: [], factor, is_known_to_stand: @is_known_to_stand })
      from = to
    }
  }

  for column in @props { parts[places[column].0].props.push(places[column].1) }
  for row in @rows {
    (part, _) = places[row.first_column() else continue]
    entries = row.entries.map(entry => Entry { ..entry, column: places[entry.column].1 })
    parts[part].rows.push(Row { entries })
  }

  parts
}

// Filters a random motion down to its free part, or returns none if it has none.
//
// Each pass multiplies a part that deforms the members by d by slack² / (d² + slack²). A free part
// comes through whole, and the rest all but vanishes. Unlike a test for small pivots, this doesn't
// depend on the order of the unknowns.
fn free_motion(factor: Factor, take motion: List<F64>) -> List<F64>? {
  var size = norm(motion)
  while size > 1e-12 {
    motion = factor.solve(motion.map(value => value * slack * slack))
    if norm(motion) >= size / 2.0 { return motion }
    size = norm(motion)
  }

  none
}

fn norm(values: [F64]) -> F64 { math.dot(values, values).sqrt() }

// Returns the free motion in which one prop moves by 1 and the others stay put.
//
// Damping leaves some movement in the sound parts, and each later pass takes out at least half of
// it. So they go on until it's far too small to be named, or only rounding is left.
internal fn Part.push_prop(self, column: Size) -> List<F64> {
  size = @freedoms.size
  var motion = List.filled(size, 0.0), last_step = F64.infinity()
  loop {
    var push = List.filled(size, 0.0)
    push[column] = 1.0
    for row in @rows {
      resistance = row.dot(motion)
      for entry in row.entries { push[entry.column] -= entry.value * resistance }
    }

    changes = @factor.solve(push)
    for i, change in changes { motion[i] += change }

    step = norm(changes)
    if not (least_movement / 100.0 < step < 0.75 * last_step) { return motion }
    last_step = step
  }
}
