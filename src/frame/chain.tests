import ./model { Combination, DistributedLoad, LoadCase, Model }
import ./samples { fixed, steel_frame }
import ./solving { complaint }

// Returns what's wrong, after a change, with a span from A to C. D is a hair's breadth from A.
fn span_mistake(change: fn(edit Model)) -> Text {
  points = [(0.0, 0.0), (2.0, 0.0), (8.0, 0.0), (0.0, 7e-6)]
  var model = steel_frame(points, ["AB", "CB", "CA", "BD"], [fixed("A"), fixed("C")])
  loads = [DistributedLoad { member: "CB", wy: -1.0 }]
  model.cases = [LoadCase { name: "idle" }, LoadCase { name: "weight", distributed_loads: loads }]
  model.combinations = [Combination { name: "none", factors: Map.of_pairs([("weight", 0.0)]) }]
  model.spans = [
    Span { name: "S", start: "A", members: ["AB", "CB"], limit: 250.0, under: ["idle"] },
  ]
  change(edit model)
  complaint(model).trim_prefix(`span "S": `)
}

test "a span's name is its own among spans, and isn't blank" {
  expect span_mistake(m => m.spans[0].name = each("AB", "idle")) == "nothing"
  expect span_mistake(m => m.spans[0].name = " ") == `span " ": its name is blank`
  expect span_mistake(m => m.spans.push(m.spans[0])) == "its name is used twice"
}

test "a bad limit is refused" {
  expect span_mistake(m => m.spans[0].limit = each(0.0, -360.0)) == "limit must be above zero"
  expect span_mistake(m => m.spans[0].limit = F64.nan()) == "limit must be a finite number"
  expect span_mistake(m => m.spans[0].limit = 1e-308)
    == "its length over its limit must be a finite number"
}

test "an unknown name in a span is refused" {
  expect span_mistake(m => m.spans[0].start = "Z") == `there's no joint named "Z"`
  expect span_mistake(m => m.spans[0].members.push("Z")) == `there's no member named "Z"`
  expect span_mistake(m => m.spans[0].under.push("Z")) == `there's no case or combination named "Z"`
}

test "a span's lists can't be empty, or repeat a name" {
  expect span_mistake(m => m.spans[0].members = []) == "members can't be empty"
  expect span_mistake(m => m.spans[0].under = []) == "under can't be empty"
  expect span_mistake(m => m.spans[0].members.push("CB")) == `members lists "CB" twice`
  expect span_mistake(m => m.spans[0].under.push("idle")) == `under lists "idle" twice`
}

test "a chain can't break or come back to a joint, even in an unstable frame" {
  is_supported = each(true, false)
  (start, members, wanted) = each(
    ("A", "CB AB", `its chain breaks at "A", which "CB" doesn't meet`),
    ("A", "AB CA", `its chain breaks at "B", which "CA" doesn't meet`),
    ("A", "AB CB CA", `its chain comes back to "A"`),
    ("D", "BD AB CA CB", `its chain comes back to "B"`),
  )

  expect wanted == span_mistake(m => {
    m.spans[0].start = start
    m.spans[0].members = members.words().map(name => Text(name))
    if not is_supported { m.supports = [] }
  })
}

test "a span's ends may be as close as the shortest member's, and no closer" {
  expect span_mistake(m => m.spans[0].members = ["AB", "BD"])
    == "its ends are only 0.000007 apart, and the least that's allowed in this frame is 0.000008"
  expect "nothing" == span_mistake(m => {
    m.spans[0].members = ["AB", "BD"]
    m.joints[3].y = 8e-6
  })
}

test "a member with no ei is refused just under the names that load it" {
  name = each("idle", "weight", "none")
  found = span_mistake(m => {
    m.members[1].hinges = :both
    m.members[1].ei = 0.0
    m.spans[0].under = [name]
  })

  refusal = "the movements of \"CB\" are unknown under \"{name}\", since it's loaded and has no ei"
  expect found == if name == "idle" { "nothing" } else { refusal }
}
