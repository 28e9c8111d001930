import ./model { JointLoad, LoadCase }
import ./samples { beam, fixed }

// The error in a cantilever that's 4 long, with these loads, if its tip is moved by `shift` in x.
fn error_with(joint_loads: [JointLoad], shift: F64 = 0.0) -> F64 {
  structure = Structure(beam(4.0, [fixed("A")]))
  var loading = Loading("load", structure)
  loading.add_case(structure, LoadCase { name: "load", joint_loads }, 1.0)
  movements = [0.0, 0.0, 0.0, shift, 0.0, 0.0].map(high => Wide { high })
  Solver(structure, Unknowns(structure)).state_at(movements, structure, loading).error
}

test "the error is the largest force on a joint that neither members nor a support take up" {
  expect error_with([JointLoad { joint: "A", fx: 1.0, fy: 2.0, moment: 3.0 }]) == 0.0
  expect error_with([JointLoad { joint: "B", fx: -3.0, fy: 2.0 }]) == 3.0
  expect error_with([JointLoad { joint: "B", fx: 1.0, fy: -2.0 }]) == 2.0
  expect error_with([JointLoad { joint: "B", fx: 1.0, moment: -20.0 }]) == 5.0
  expect error_with([JointLoad { joint: "B", fx: 253.0 }], shift: 0.5) == 3.0
  expect error_with([], shift: F64.nan()).is_nan()
}
