// Chooses the movements to solve for, and gives each a column in the equations.
import ./model { Direction }
import ./structure { Structure, freedom, turns_any }

// Joints that members connect have their columns together, with no other joint's among them.
internal type Unknowns {
  pub readonly freedoms: List<Size>,  // the freedom in each column
  pub readonly columns: List<Size?>,  // the column of each freedom, if it has one
}

internal fn Unknowns.new(structure: Structure) -> Unknowns {
  // The solver never moves what a support holds.
  claim every at in result.freedoms { structure.is_held.get(at) == false }

  // Nothing resists the turning of a joint where every member is hinged, so that's left out too.
  claim every joint in 0..structure.joints.size {
    turns_any(structure.bars, joint) or not result.freedoms.has(freedom(joint, :rotation))
  }

  turns_a_member = structure.longest_turning_members().map(length => length is not none)
  var freedoms = List<Size>()
  var columns: List<Size?> = List.filled(structure.is_held.size, none)
  for joint in banded_order(structure) {
    for direction in Direction.all {
      at = freedom(joint, direction)
      if is_unknown(direction, structure.is_held[at], turns_a_member[joint]) {
        columns[at] = freedoms.size
        freedoms.push(at)
      }
    }
  }

  Unknowns { freedoms, columns }
}

// A joint where every member is hinged has no rotation of its own. If that were an unknown, nothing
// would resist it, and a sound frame would look like a mechanism.
table is_unknown(direction: Direction, is_held: Bool, turns_a_member: Bool) -> Bool {
  _         | true  | _     => false
  :rotation | false | false => false
  _         | false | _     => true
}

// Orders the joints so that each member's two are close together, however the model lists them.
// This is reverse Cuthill-McKee, without its sort by degree.
//
// It finishes each connected piece of the frame before it begins another. `Part.split` relies on
// that to find the pieces, and without it a frame with many would take minutes to be explained.
fn banded_order(structure: Structure) -> List<Size> {
  count = structure.joints.size
  var neighbors = List.filled(count, List<Size>())
  for bar in structure.bars {
    neighbors[bar.start].push(bar.end)
    neighbors[bar.end].push(bar.start)
  }

  var order = List<Size>()
  var is_scouted = List.filled(count, false), is_placed = List.filled(count, false)
  for joint in 0..count {
    if is_placed[joint] { continue }

    // A search that starts at the far edge of the frame sweeps across it on a narrow front.
    scouted = breadth_first(neighbors, joint, edit is_scouted)
    order.append(breadth_first(neighbors, scouted[scouted.size - 1], edit is_placed))
  }

  order.reversed()
}

fn breadth_first(neighbors: [List<Size>], start: Size, edit is_seen: [Bool]) -> List<Size> {
  var found: List<Size> = [start], next = 0
  is_seen[start] = true
  while next < found.size {
    for neighbor in neighbors[found[next]] {
      if is_seen[neighbor] { continue }
      is_seen[neighbor] = true
      found.push(neighbor)
    }

    next += 1
  }

  found
}
