// Moments on a joint where every member is hinged.
import ./analysis { analyze }
import ./model { Combination, JointLoad, LoadCase, Model }
import ./samples { fixed, member, on_joint, pin, roller, two_bars }
import ./solving { movement_of, reaction_at, respond }
import ./stability { Mechanism, Movement, Restraint }

test "a moment spins a joint where every member is hinged, unless a support holds it" {
  var frame = two_bars((0.0, 0.0), (4.0, 3.0), (8.0, 0.0))
  twist = on_joint(JointLoad { joint: "A", moment: 2.0 })
  :unstable([spin]) = analyze(Model { ..frame, cases: [twist] }) else panic("not one mechanism")
  expect spin.movements == [Movement { joint: "A", direction: :rotation, is_positive: true }]

  frame.supports[0] = fixed("A")
  expect reaction_at(respond(frame, twist), "A") == [0.0, 0.0, -2.0]
  expect movement_of(respond(frame, twist), "A") == [0.0, 0.0, 0.0]
}

// A triangle of hinged bars, with its apex at B.
fn truss() -> Model {
  var frame = two_bars((0.0, 0.0), (4.0, 3.0), (8.0, 0.0))
  frame.members.push(member("AC", :both))
  Model { ..frame, supports: [pin("A"), roller("C")] }
}

fn spin_of(joint: Str) -> Mechanism {
  Mechanism {
    movements: [Movement { joint, direction: :rotation, is_positive: true }],
    restraint: Restraint { joint, direction: :rotation },
  }
}

test "a moment of any size spins a hinged joint, though only one of several cases has it" {
  var cases = ["dead", "live", "snow"].map(name => {
    LoadCase { name, joint_loads: [JointLoad { joint: "B", fy: -12.0 }] }
  })

  expect analyze(Model { ..truss(), cases }) is :solved(_)
  cases[each(0..3)].joint_loads.push(JointLoad { joint: "B", moment: each(2.0, -2.0, 1e-30) })
  expect analyze(Model { ..truss(), cases }) is :unstable(found) and found == [spin_of("B")]
}

test "opposite moments on two hinged joints spin both, though they balance each other" {
  joint_loads = [JointLoad { joint: "C", moment: 2.0 }, JointLoad { joint: "A", moment: -2.0 }]
  outcome = analyze(Model { ..truss(), cases: [LoadCase { name: "twist", joint_loads }] })
  expect outcome is :unstable(found) and found == [spin_of("A"), spin_of("C")]
}

test "a spinning joint is named along with the frame's other mechanisms" {
  cases = [on_joint(JointLoad { joint: "B", moment: 2.0 })]
  outcome = analyze(Model { ..truss(), supports: [roller("A"), roller("C")], cases })
  :unstable([slide, spin]) = outcome else panic("not two mechanisms")
  expect slide.movements.map(movement => movement.direction) == [:x, :x, :x]
  expect spin == spin_of("B")
}

test "moments that cancel on one hinged joint don't spin it" {
  moments: List<F64> = each([2.0, -2.0], [0.1, 0.2, -0.3])
  joint_loads = moments.map(moment => JointLoad { joint: "B", moment })
  expect movement_of(respond(truss(), LoadCase { name: "load", joint_loads }), "B") == [0.0, 0.0]
}

type Cent = Int where -1 <= it <= 1

test "a hinged joint spins just when its moments, as they're written, don't cancel" (
  cents: List<i16>,
  left_over: Cent,
) {
  all = cents.map(amount => Int(amount)) + [left_over - cents.sum(amount => Int(amount))]
  joint_loads = all.map(amount => JointLoad { joint: "B", moment: F64(amount) / 100.0 })
  combinations = [Combination { name: "more", factors: Map.of_pairs([("load", 1.35)]) }]
  model = Model { ..truss(), cases: [LoadCase { name: "load", joint_loads }], combinations }
  expect (analyze(model) is :solved(_)) == (left_over == 0)
}
