// The loads that act together in one solution, once they have been checked.
import ./balance { Tally }
import ./force { Force }
import ./mistakes { finite }
import ./model { JointLoad, LoadCase }
import ./structure { Structure }

internal type Loading {
  pub readonly name: Text,
  pub readonly on_joints: List<Force>,
  pub readonly tally: Tally,  // of every load
}

internal fn Loading.new(name: Str, structure: Structure) -> Loading {
  Loading { name, on_joints: List.filled(structure.joints.size, Force {}), tally: Tally(structure) }
}

internal fn Loading.add_case(edit self, structure: Structure, case: LoadCase) {
  for load in case.joint_loads { @add_joint_load(structure, load) }
}

fn Loading.add_joint_load(edit self, structure: Structure, load: JointLoad) {
  joint = structure.joint_named(load.joint)
  force = finite_force(load.fx, load.fy, load.moment)
  @on_joints[joint] += force
  @tally.add(force, structure.joints[joint].x, structure.joints[joint].y)
}

fn finite_force(fx: F64, fy: F64, moment: F64) -> Force {
  Force { fx: finite(fx, "fx"), fy: finite(fy, "fy"), moment: finite(moment, "moment") }
}
