// The loads that act together in one solution, once they have been checked.
import ./balance { Tally }
import ./force { Force }
import ./member_loads { MemberLoads, Point, Spread }
import ./mistakes { Mistake, finite }
import ./model { Axes, Direction, DistributedLoad, JointLoad, LoadCase, PointLoad, Settlement }
import ./stated { moment_on, moment_sizes_on, settled }
import ./structure { Bar, Structure, freedom }

internal type Loading {
  pub readonly name: Text,
  pub readonly on_joints: List<Force>,
  pub readonly load_sizes: List<Force>,  // of the loads on each joint, added without their signs
  pub readonly on_bars: List<MemberLoads>,
  pub readonly settlements: List<F64>,       // of each freedom
  pub readonly settlement_sizes: List<F64>,  // of those, added without their signs
  pub readonly tally: Tally,                 // of every load
}

internal fn Loading.new(name: Str, structure: Structure) -> Loading {
  Loading {
    name,
    on_joints: List.filled(structure.joints.size, Force {}),
    load_sizes: List.filled(structure.joints.size, Force {}),
    on_bars: List.filled(structure.bars.size, MemberLoads {}),
    settlements: List.filled(structure.is_held.size, 0.0),
    settlement_sizes: List.filled(structure.is_held.size, 0.0),
    tally: Tally(structure),
  }
}

// Moments such as 0.1, 0.2 and -0.3 cancel, though their sum in floats isn't zero.
internal fn Loading.has_net_moment(self, joint: Size) -> Bool {
  @on_joints[joint].moment.abs() > 1e-13 * @load_sizes[joint].moment
}

internal fn Loading.add_case(edit self, structure: Structure, case: LoadCase, factor: F64) {
  claim if succeeds {
    @has_moments(old @on_joints, structure, case.joint_loads, factor)
      and @has_moment_sizes(old @load_sizes, structure, case.joint_loads, factor)
  }

  claim if succeeds {
    every it in case.settlements { structure.holds(it.joint, it.direction) }
  }

  claim @name == old @name and @settlements.size == (old @settlements).size
  claim if succeeds {
    @has_settled(old @settlements, structure, case.settlements, factor)
  }

  for i, load in case.joint_loads {
    invariant @has_moments(old @on_joints, structure, case.joint_loads[..i], factor)
    invariant @has_moment_sizes(old @load_sizes, structure, case.joint_loads[..i], factor)

    @add_joint_load(structure, load, factor)
  }

  for load in case.point_loads { @add_point_load(structure, load, factor) }
  for load in case.distributed_loads { @add_distributed_load(structure, load, factor) }
  for i, settlement in case.settlements {
    invariant @has_settled(old @settlements, structure, case.settlements[..i], factor)

    @add_settlement(structure, settlement, factor)
  }
}

// Whether the moment on each joint is what it was before, plus those of these loads.
internal spec fn Loading.has_moments(
  self,
  before: [Force],
  structure: Structure,
  loads: [JointLoad],
  factor: F64,
) -> Bool {
  @on_joints.size == before.size
    and (before.size != structure.joints.size or every at, joint in structure.joints {
      identical(@on_joints[at].moment, moment_on(before[at].moment, loads, factor, joint.name))
    })
}

// The same, without their signs.
internal spec fn Loading.has_moment_sizes(
  self,
  before: [Force],
  structure: Structure,
  loads: [JointLoad],
  factor: F64,
) -> Bool {
  @load_sizes.size == before.size
    and (before.size != structure.joints.size or every at, joint in structure.joints {
      identical(
        @load_sizes[at].moment,
        moment_sizes_on(before[at].moment, loads, factor, joint.name),
      )
    })
}

// Whether each freedom settles by just `amount`.
internal spec fn Loading.settles_by(
  self,
  structure: Structure,
  amount: fn(Str, Direction) -> F64,
) -> Bool {
  @settlements.size == structure.is_held.size and every i, joint in structure.joints {
    every direction: Direction {
      identical(@settlements[freedom(i, direction)], amount(joint.name, direction))
    }
  }
}

// Whether each freedom has settled by just these settlements, from where it was before.
internal spec fn Loading.has_settled(
  self,
  before: [F64],
  structure: Structure,
  settlements: [Settlement],
  factor: F64,
) -> Bool {
  @settlements.size == before.size
    and (before.size != structure.is_held.size or every i, joint in structure.joints {
      every direction: Direction {
        at = freedom(i, direction)
        identical(@settlements[at], settled(before[at], settlements, factor, joint.name, direction))
      }
    })
}

fn Loading.add_joint_load(edit self, structure: Structure, load: JointLoad, factor: F64) {
  joint = structure.joint_named(load.joint)
  force = finite_force(load.fx, load.fy, load.moment) * factor
  @on_joints[joint] += force
  @load_sizes[joint] += force.sizes()
  @tally.add_joint_load(structure, joint, force)
}

fn Loading.add_point_load(edit self, structure: Structure, load: PointLoad, factor: F64) {
  position = structure.bar_named(load.member)
  bar = structure.bars[position]
  at = bar.ruler.place(load.at) else fail off_member(bar, load.at)
  force = finite_force(load.fx, load.fy, load.moment) * factor
  @on_bars[position].points.push(Point { at, force: to_local(force, load.axes, bar) })
  @tally.add_member_load(structure, bar, at, to_global(force, load.axes, bar))
}

fn Loading.add_distributed_load(
  edit self,
  structure: Structure,
  load: DistributedLoad,
  factor: F64,
) {
  position = structure.bar_named(load.member)
  bar = structure.bars[position]
  from = bar.ruler.place_start(load.from, load.to) else fail off_member(bar, load.from)
  end = load.to else bar.length()
  to = bar.ruler.place(end) else fail off_member(bar, end)
  if to <= from { fail Mistake.backward_load(bar.name) }

  first = Force { fx: finite(load.wx, "wx"), fy: finite(load.wy, "wy") } * factor
  last = Force {
    fx: finite(load.wx_end else load.wx, "wx_end"),
    fy: finite(load.wy_end else load.wy, "wy_end"),
  } * factor

  @on_bars[position].spreads.push(Spread {
    from,
    to,
    first: to_local(first, load.axes, bar),
    last: to_local(last, load.axes, bar),
  })

  // The load is two triangles, each of which acts a third of the way from its tall side.
  width = to - from
  for (at, tall) in [(from + width / 3.0, first), (to - width / 3.0, last)] {
    @tally.add_member_load(structure, bar, at, to_global(tall, load.axes, bar) * (width / 2.0))
  }
}

fn Loading.add_settlement(edit self, structure: Structure, settlement: Settlement, factor: F64) {
  at = freedom(structure.joint_named(settlement.joint), settlement.direction)
  if not structure.is_held[at] {
    fail Mistake.not_held(settlement.joint, settlement.direction)
  }

  amount = finite(settlement.amount, "amount") * factor
  @settlements[at] += amount
  @settlement_sizes[at] += amount.abs()
  @tally.add_settlement(settlement.direction, amount)
}

fn off_member(bar: Bar, distance: F64) -> Mistake {
  Mistake.off_member(bar.name, distance, bar.length())
}

fn to_local(force: Force, axes: Axes, bar: Bar) -> Force {
  if axes is :local { force } else { force.turned(bar.cos, -bar.sin) }
}

fn to_global(force: Force, axes: Axes, bar: Bar) -> Force {
  if axes is :global { force } else { force.turned(bar.cos, bar.sin) }
}

fn finite_force(fx: F64, fy: F64, moment: F64) -> Force {
  Force { fx: finite(fx, "fx"), fy: finite(fy, "fy"), moment: finite(moment, "moment") }
}
