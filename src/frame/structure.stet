// The frame without its loads, once it has been checked and its names have been looked up.
import ./mistakes { Mistake, add_name, checking, finite, positive }
import ./model { Direction, Hinges, Joint, Member, Model, Support }
import ./ruler { Ruler }
import ./stated { is_held_by }
import ./unjoined { first_unjoined }

internal type Structure {
  pub readonly joints: List<Joint> = [],
  pub readonly bars: List<Bar> = [],
  pub readonly is_held: List<Bool> = [],     // for each freedom, whether a support holds it
  pub readonly is_reached: List<Bool> = [],  // for each joint, whether a member ends there
  pub readonly shortest: F64 = 0.0,          // the least length that a member may have
  joint_positions: Map<Text, Size> = Map(),
  bar_positions: Map<Text, Size> = Map(),
}
  claim @is_held.size == 3 * @joints.size
  claim every bar in @bars { bar.start < @joints.size and bar.end < @joints.size }

  // Each joint's name leads to that joint, and no other name does.
  claim @joint_positions.size == @joints.size
  claim every at, joint in @joints { @joint_positions.get(joint.name) == at }
  claim every name, at in @joint_positions { at < @joints.size and @joints[at].name == name }

// A member that has been checked. `cos` and `sin` give its direction, from its start to its end.
internal data Bar {
  name: Text,
  start: Size,
  end: Size,
  ruler: Ruler,
  cos: F64,
  sin: F64,
  ea: F64,
  ei: F64,
  hinges: Hinges,
}

internal fn Bar.length(self) -> F64 { @ruler.length }

// A freedom is one direction at one joint. Lists with a value for each are indexed by this.
internal fn freedom(joint: Size, direction: Direction) -> Size { 3 * joint + Int(direction) }
internal fn joint_of(at: Size) -> Size { at / 3 }
internal fn direction_of(at: Size) -> Direction { Direction.all[at % 3] }

// Whether these are the structure's members, in order, with the same joints and hinges.
internal spec fn Structure.has_members(self, members: [Member]) -> Bool {
  @bars.size == members.size and every i, member in members {
    @bars[i].name == member.name
      and @bars[i].hinges == member.hinges
      and @joints[@bars[i].start].name == member.start
      and @joints[@bars[i].end].name == member.end
  }
}

internal spec fn Structure.holds(self, name: Str, direction: Direction) -> Bool {
  any at, joint in @joints { joint.name == name and @is_held[freedom(at, direction)] }
}

// Whether the structure is held just where these supports say.
internal spec fn Structure.has_supports(self, supports: [Support]) -> Bool {
  every at, joint in @joints {
    every direction: Direction {
      @is_held[freedom(at, direction)] == is_held_by(supports, joint.name, direction)
    }
  }
}

internal fn Structure.new(model: Model) -> Structure {
  claim if succeeds { identical(result.joints, model.joints) }
  claim if succeeds { result.has_members(model.members) }
  claim if succeeds { result.has_supports(model.supports) }

  var structure = Structure {}
  for i, joint in model.joints {
    invariant identical(structure.joints[..], model.joints[..i]) and structure.bars.size == 0
    invariant not structure.is_held.has(true)

    checking("joint", joint.name, () => structure.add_joint(joint))
  }

  for i, member in model.members {
    invariant structure.has_members(model.members[..i])

    checking("member", member.name, () => structure.add_member(member))
  }

  structure.shortest = structure.shortest_allowed()
  structure.refuse_slivers()
  for i, support in model.supports {
    invariant identical(structure.joints, model.joints) and structure.has_members(model.members)
    invariant structure.has_supports(model.supports[..i])

    checking("the support at", support.joint, () => structure.add_support(support))
  }

  structure.refuse_unjoined_supports()
  structure
}

internal fn Structure.joint_named(self, name: Str) -> Size {
  claim if succeeds { result < @joints.size and @joints[result].name == name }
  claim every at, joint in @joints {
    if joint.name == name { succeeds and result == at }
  }

  @joint_positions.get(name) else fail Mistake.unknown_joint(name)
}

internal fn Structure.bar_named(self, name: Str) -> Size {
  @bar_positions.get(name) else fail Mistake.unknown_member(name)
}

internal fn Structure.is_supported(self, joint: Size) -> Bool {
  Direction.all.any(direction => @is_held[freedom(joint, direction)])
}

// The diagonal of the box around the members, which is the lever arm that compares a moment with a
// force. Any length will do if there are none.
internal fn Structure.extent(self) -> F64 {
  ends = @reached_joints()
  diagonal = range_of(ends.map(at => @joints[at].x)).hypot(range_of(ends.map(at => @joints[at].y)))
  if diagonal > 0.0 { diagonal } else { 1.0 }
}

fn Structure.reached_joints(self) -> List<Int> {
  List.filled_by(@joints.size, at => at).filter(at => @is_reached[at])
}

fn range_of(values: [F64]) -> F64 { (values.max() else 0.0) - (values.min() else 0.0) }

// Whether one of these bars turns with this joint.
internal spec fn turns_any(bars: [Bar], joint: Int) -> Bool {
  any bar in bars {
    (bar.start == joint and not bar.hinges.at_start) or (bar.end == joint and not bar.hinges.at_end)
  }
}

internal spec fn Structure.can_take_moment(self, joint: Size) -> Bool {
  turns_any(@bars, joint) or @is_held[freedom(joint, :rotation)]
}

// For each joint, the length of the longest member that turns with it. That's none where every
// member is hinged.
internal fn Structure.longest_turning_members(self) -> List<F64?> {
  claim result.size == @joints.size
  claim every at, length in result { (length is not none) == turns_any(@bars, at) }

  var lengths: List<F64?> = List.filled(@joints.size, none)
  for bar in @bars {
    if not bar.hinges.at_start {
      lengths[bar.start] = max(bar.length(), lengths[bar.start] else 0.0)
    }

    if not bar.hinges.at_end {
      lengths[bar.end] = max(bar.length(), lengths[bar.end] else 0.0)
    }
  }

  lengths
}

// For each joint, whether a member or a support gives it a rotation of its own.
internal fn Structure.has_rotations(self) -> List<Bool> {
  claim result.size == @joints.size
  claim every at, has_rotation in result { has_rotation == @can_take_moment(at) }

  lengths = @longest_turning_members()
  List.filled_by(@joints.size, at => lengths[at] is not none or @is_held[freedom(at, :rotation)])
}

fn Structure.add_joint(edit self, joint: Joint) {
  checked = Joint { name: joint.name, x: finite(joint.x, "x"), y: finite(joint.y, "y") }
  add_name(edit @joint_positions, joint.name)
  @joints.push(checked)
  @is_held.grow_by(3, false)
  @is_reached.push(false)
}

fn Structure.add_member(edit self, member: Member) {
  add_name(edit @bar_positions, member.name)
  start = @joint_named(member.start)
  end = @joint_named(member.end)
  (a, b) = (@joints[start], @joints[end])
  (run, rise) = (b.x - a.x, b.y - a.y)
  length = finite(run.hypot(rise), "its length")
  if length == 0.0 { fail Mistake.no_length }

  (cos, sin) = (run / length, rise / length)
  rounding = cos.abs() * rounding_between(a.x, b.x) + sin.abs() * rounding_between(a.y, b.y)
  needs_no_ei = member.hinges == :both and member.ei == 0.0
  @bars.push(Bar {
    name: member.name,
    start,
    end,
    ruler: Ruler { length, rounding },
    cos,
    sin,
    ea: positive(member.ea, "ea"),
    ei: if needs_no_ei { 0.0 } else { positive(member.ei, "ei") },
    hinges: member.hinges,
  })

  @is_reached[start] = true
  @is_reached[end] = true
}

// The most that rounding two coordinates can have changed their difference by.
fn rounding_between(a: F64, b: F64) -> F64 { F64.epsilon() * max(a.abs(), b.abs()) }

// A millionth of the frame's size. Halves are measured, so that it can't overflow.
fn Structure.shortest_allowed(self) -> F64 {
  ends = @reached_joints()
  half_width = range_of(ends.map(at => @joints[at].x / 2.0))
  half_height = range_of(ends.map(at => @joints[at].y / 2.0))
  max(half_width, half_height) / 500_000.0
}

// A sliver nearly always joins two joints that were meant to be one. Beside the rest of the frame,
// it would look like a hinge.
fn Structure.refuse_slivers(self) {
  for bar in @bars {
    checking("member", bar.name, () => {
      if bar.length() < @shortest { fail Mistake.sliver(bar.length(), @shortest) }
    })
  }
}

fn Structure.add_support(edit self, support: Support) {
  claim identical(@joints, old @joints) and identical(@bars, old @bars)
  claim if succeeds {
    every at, joint in @joints {
      every direction: Direction {
        is_new = joint.name == support.joint and support.holds.has(direction)
        @is_held[freedom(at, direction)] == (is_new or (old @is_held)[freedom(at, direction)])
      }
    }
  }

  joint = @joint_named(support.joint)
  if @is_supported(joint) { fail Mistake.second_support }
  if support.holds.is_empty() { fail Mistake.holds_nothing }
  for direction in support.holds { @is_held[freedom(joint, direction)] = true }
}

fn Structure.refuse_unjoined_supports(self) {
  (joint, bar) = first_unjoined(self) else return
  checking("the support at", @joints[joint].name, () => { fail Mistake.unjoined(@bars[bar].name) })
}
