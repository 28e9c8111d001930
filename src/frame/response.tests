// The checks that stand between the solver and the results.
import ./model { JointLoad, LoadCase }
import ./samples { beam, fixed }
import ./solver { Solver }
import ./unknowns { Unknowns }

// The response of a cantilever that's 4 long to this load, after a change to the solver's answer.
fn tampered(load: JointLoad, change: fn(edit State)) -> Response {
  structure = Structure(beam(4.0, [fixed("A")]))
  var loading = Loading("load", structure)
  loading.add_case(structure, LoadCase { name: "load", joint_loads: [load] }, 1.0)
  solver = Solver(structure, Unknowns(structure))
  var state = solver.solve(structure, loading)
  change(edit state)
  Response(solver, structure, loading, state)
}

// With its reaction, this load has a size of 20, and so 2e-8 may be left over.
const pull = JointLoad { joint: "B", fx: 10.0 }

test "reactions that don't balance the loads are refused" {
  one = each(Force { fx: 1.0 }, Force { fy: -1.0 }, Force { moment: 4.0 })
  expect tampered(pull, state => state.unbalanced[0] += one * 1.8e-8) succeeds
  expect tampered(pull, state => state.unbalanced[0] += one * 2.2e-8) fails Inaccurate { .. }
}

test "a joint that isn't in equilibrium is refused, though the reactions balance" {
  expect tampered(pull, state => state.error = 1.8e-8) succeeds
  error = each(2.2e-8, F64.infinity(), F64.nan())
  expect tampered(pull, state => state.error = error) fails Inaccurate { name: "load" }
}

test "joints that may be out of place are refused, however well the forces balance" {
  // The tip moves by 0.02.
  error = each(0.0, 0.9e-8, 1.1e-8)
  expect tampered(pull, state => state = State { ..state, error, drift: 1.9e-9 }) succeeds
  drift = each(2.1e-9, 1.0, F64.nan())
  expect tampered(pull, state => state = State { ..state, error, drift }) fails Inaccurate { .. }
}
