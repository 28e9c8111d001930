// Mistakes in a case or a combination.
import ./analysis { analyze }
import ./mistakes { InvalidModel }
import ./model { Combination, Model }
import ./samples { along, at_point, beam, on_joint, pin, roller, settling }
import ./solving { complaint }

// Returns what's wrong with these loads, on a simply supported beam that's 4 long.
fn load_mistake(cases: [LoadCase], combinations: [Combination] = []) -> Text {
  complaint(Model { ..beam(4.0, [pin("A"), roller("B")]), cases, combinations })
}

test "a mistake in a case is named" {
  expect load_mistake([on_joint(JointLoad { joint: "Z" })])
    == `case "load": there's no joint named "Z"`
  expect load_mistake([on_joint(JointLoad { joint: "A", fy: F64.nan() })])
    == `case "load": fy must be a finite number`
  expect load_mistake([LoadCase { name: "a" }, LoadCase { name: "a" }])
    == `case "a": its name is used twice`
}

test "a load that isn't on its member is refused" {
  expect load_mistake([at_point(PointLoad { member: "Z", at: 1.0 })])
    == `case "load": there's no member named "Z"`
  at = each(-0.5, -1e-8, 4.00000001, 4.001, F64.infinity(), F64.nan())
  off = "case \"load\": {at} isn't on \"AB\", which is 4 long"
  expect load_mistake([at_point(PointLoad { member: "AB", at })]) == off
  expect load_mistake([along(DistributedLoad { member: "AB", from: at })]) == off
  expect load_mistake([along(DistributedLoad { member: "AB", to: at })]) == off
}

test "a distributed load that runs backward, or has no width, is refused" {
  (from, to) = each((3.0, 1.0), (3.0, 3.0), (4.0 - 1e-10, 4.0))
  expect load_mistake([along(DistributedLoad { member: "AB", from, to })])
    == `case "load": a load on "AB" must end after it begins`
}

test "each number in a load has to be finite" {
  bad = each(F64.nan(), F64.infinity(), -F64.infinity())
  for (field, case) in [
    ("fx", on_joint(JointLoad { joint: "B", fx: bad })),
    ("fy", on_joint(JointLoad { joint: "B", fy: bad })),
    ("moment", on_joint(JointLoad { joint: "B", moment: bad })),
    ("fx", at_point(PointLoad { member: "AB", at: 1.0, fx: bad })),
    ("fy", at_point(PointLoad { member: "AB", at: 1.0, fy: bad })),
    ("moment", at_point(PointLoad { member: "AB", at: 1.0, moment: bad })),
    ("wx", along(DistributedLoad { member: "AB", wx: bad })),
    ("wy", along(DistributedLoad { member: "AB", wy: bad })),
    ("wx_end", along(DistributedLoad { member: "AB", wx_end: bad })),
    ("wy_end", along(DistributedLoad { member: "AB", wy_end: bad })),
  ] {
    expect load_mistake([case]) == "case \"load\": {field} must be a finite number"
  }
}

test "a mistake in a load is pointed out, even in an unstable frame" {
  cases = [on_joint(JointLoad { joint: "Z" })]
  expect analyze(Model { ..beam(4.0, []), cases }) fails InvalidModel { .. }
}

test "only a direction that a support holds can settle" {
  expect load_mistake([settling("B", :x, 0.1)])
    == `case "load": "B" can't settle in x, since no support holds it that way`
  expect load_mistake([settling("B", :y, F64.nan())])
    == `case "load": amount must be a finite number`
}

test "a mistake in a combination is named" {
  cases = [LoadCase { name: "snow" }]
  expect load_mistake(cases, [Combination { name: "a", factors: Map.of_pairs([("snw", 1.0)]) }])
    == `combination "a": there's no case named "snw"`
  expect load_mistake(cases, [
    Combination { name: "a", factors: Map.of_pairs([("snow", F64.nan())]) },
  ]) == `combination "a": a factor must be a finite number`
  expect load_mistake(cases, [Combination { name: "snow", factors: Map() }])
    == `combination "snow": its name is used twice`
}
