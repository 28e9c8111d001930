// Members that are joined without hinges can only move as one rigid body.
import graph { UnionFind }
import ./structure { Structure }

// For each member, how far its body extends from one of its joints. That's at least half of the
// body's width, and is just the length of a member that's a body by itself.
internal fn body_sizes(structure: Structure) -> List<F64> {
  bodies = first_members(structure)
  var sizes = List.filled(bodies.size, 0.0)
  for i, bar in structure.bars {
    origin = structure.joints[structure.bars[bodies[i]].start]
    for end in [bar.start, bar.end] {
      joint = structure.joints[end]
      sizes[bodies[i]] = max(sizes[bodies[i]], (joint.x - origin.x).hypot(joint.y - origin.y))
    }
  }

  bodies.map(body => sizes[body])
}

// For each member, the first one in its body.
fn first_members(structure: Structure) -> List<Size> {
  var bodies = UnionFind.new(), turning = Map<Size, Size>()  // a member that turns with each joint
  for i, bar in structure.bars {
    if not bar.hinges.at_start { _ = bodies.union(i, turning.get_or_insert(bar.start, i)) }
    if not bar.hinges.at_end { _ = bodies.union(i, turning.get_or_insert(bar.end, i)) }
  }

  List.filled_by(structure.bars.size, i => bodies.find(i))
}
