import printf
import random
import ./drawn { draw_sound_model, draw_span, position }
import ./model { Combination, DistributedLoad, JointLoad, LoadCase, Model, PointLoad, Span }
import ./peaks { Deflection }
import ./samples { fixed, pin, roller, span_over, steel_frame }
import ./solving { solve }

fn checks_of(model: Model, span: Span) -> SpanChecks {
  solve(Model { ..model, spans: [span] }).spans[0]
}

fn Check.summary(self) -> Text {
  "{six(@deflection)} on {@member} at {six(@at)}, {six(@usage())} of {six(@allowed)}"
}

fn six(value: F64) -> Text { printf.format_double(value, 'g', 6) }
fn governing(model: Model, span: Span) -> Text { checks_of(model, span).governing().summary() }

fn with_weights(frame: Model, weights: [(Str, F64)]) -> Model {
  joint_loads = weights.map(((joint, weight)) => JointLoad { joint, fy: -weight })
  Model { ..frame, cases: [LoadCase { name: "load", joint_loads }] }
}

test "each case and combination has its own peak, and the greatest usage governs" {
  var model = steel_frame([(0.0, 0.0), (6.0, 0.0)], ["AB"], [pin("A"), roller("B")])
  model.cases = [
    LoadCase { name: "p", point_loads: [PointLoad { member: "AB", at: 1.0, fy: -20.0 }] },
    LoadCase { name: "q", point_loads: [PointLoad { member: "AB", at: 5.0, fy: -20.0 }] },
    LoadCase { name: "twist", point_loads: [PointLoad { member: "AB", at: 3.0, moment: 60.0 }] },
  ]

  model.combinations = [Combination { name: "pq", factors: Map.of_pairs([("p", 1.0), ("q", 1.0)]) }]
  span = span_over("A", ["AB"], 360.0)
  found = checks_of(model, Span { ..span, under: ["p", "q", "pq", "twist"] })
  expect found.checks.map(check => "{check.under}: {check.summary()}") == [
    "p: -0.00442769 on AB at 2.58435, 0.265662 of 0.0166667",
    "q: -0.00442769 on AB at 3.41565, 0.265662 of 0.0166667",
    "pq: -0.00866667 on AB at 3, 0.52 of 0.0166667",
    "twist: -0.00173205 on AB at 1.73205, 0.103923 of 0.0166667",
  ]

  expect found.governing().under == "pq"
  expect checks_of(model, Span { ..span, under: ["p", "q"] }).governing().under == "p"
  expect checks_of(model, Span { ..span, under: ["q", "p"] }).governing().under == "q"
  expect governing(model, Span { ..span, start: "B", under: ["twist"] })
    == "-0.00173205 on AB at 4.26795, 0.103923 of 0.0166667"
}

test "a span may run either way over a hinge, and over members drawn either way" {
  points = [(0.0, 0.0), (2.0, 0.0), (8.0, 0.0)]
  var model = steel_frame(points, ["AB", "CB"], [fixed("A"), fixed("C")])
  model.members[0].ei = 2e4
  model.members[1].hinges = :start
  distributed_loads = ["AB", "CB"].map(member => DistributedLoad { member, wy: -10.0 })
  model.cases = [LoadCase { name: "load", distributed_loads }]
  expect governing(model, span_over("A", ["AB", "CB"], 250.0))
    == "-0.0172648 on CB at 3.20287, 0.539526 of 0.032"
  expect governing(model, span_over("C", ["CB", "AB"], 250.0))
    == "0.0172648 on CB at 3.20287, 0.539526 of 0.032"
}

test "a cantilever's turning counts, and it passes until it's a billionth over" {
  points = [(0.0, 0.0), (6.0, 0.0), (8.0, 0.0)]
  model = with_weights(steel_frame(points, ["AB", "BC"], [pin("A"), roller("B")]), [("C", 15.0)])
  overhang = Span { ..span_over("B", ["BC"], 125.0), cantilever: true }
  expect governing(model, overhang) == "-0.016 on BC at 2, 1 of 0.016"
  expect governing(model, span_over("A", ["AB"], 360.0))
    == "0.0069282 on AB at 3.4641, 0.415692 of 0.0166667"
  (excess, passes) = each((0.0, true), (0.9e-9, true), (1.1e-9, false))
  expect checks_of(model, Span { ..overhang, limit: 125.0 * (1.0 + excess) }).passes() == passes
}

test "a gable's rafters are one span, and its column's sway is another" {
  points = [(0.0, 0.0), (0.0, 4.0), (4.0, 7.0), (8.0, 4.0), (8.0, 0.0)]
  var model = steel_frame(points, ["AB", "BC", "CD", "ED"], [pin("A"), pin("E")])
  snow = DistributedLoad { member: "BC", from: 1.0, wy: -4.0, wy_end: -10.0 }
  model.cases = [LoadCase { name: "load", distributed_loads: [snow] }]
  expect governing(model, span_over("B", ["BC", "CD"], 250.0))
    == "-0.006869 on BC at 4.00531, 0.214656 of 0.032"
  expect governing(model, Span { ..span_over("E", ["ED"], 300.0), cantilever: true })
    == "-0.00928698 on ED at 4, 0.696524 of 0.0133333"
}

test "a truss's chord peaks at a joint, which is given on the first of its members" {
  points = [(0.0, 0.0), (4.0, 0.0), (8.0, 0.0), (4.0, 3.0)]
  var truss = steel_frame(points, ["AB", "BC", "AD", "DC", "BD"], [pin("A"), roller("C")])
  for edit member in truss.members { (member.hinges, member.ei) = (:both, 0.0) }
  model = with_weights(truss, [("B", 60.0)])
  expect governing(model, span_over("A", ["AB", "BC"], 500.0))
    == "-0.00081 on AB at 4, 0.050625 of 0.016"
  expect governing(model, span_over("C", ["BC", "AB"], 500.0))
    == "0.00081 on BC at 0, 0.050625 of 0.016"
}

test "a usage that overflows is refused" {
  model = with_weights(steel_frame([(0.0, 0.0), (4.0, 0.0)], ["AB"], [fixed("A")]), [("B", 1e9)])
  expect checks_of(model, span_over("A", ["AB"], 1e308)) fails Inaccurate { name: "load" }
}

// The check of these deflections, at 0, 1, 2 and so on, where 1 is allowed.
fn check_among(values: [F64], noise: F64 = 0.0) -> Check {
  peaks = List.filled_by(values.size, i => {
    Peak { member: "AB", at: F64(i), deflection: Deflection { value: values[i], noise } }
  })

  check_of(peaks, "load", 1.0)
}

test "a tie goes to the first, but never passes a span that's over its limit" {
  (under, over) = (1.0 + 0.5e-9, 1.0 + 1.4e-9)
  tied = check_among([0.0, -under, over])
  expect (tied.at, tied.deflection, tied.passes()) == (1.0, -over, false)
  expect check_among([0.0, -under, 1.0 + 1.6e-9]).at == 2.0

  span = SpanChecks { name: "S", checks: [check_among([under]), check_among([over])] }
  expect span.governing().deflection == under and not span.passes()
}

test "rounding chooses no place and no governing check, and excuses no failure" {
  faint = check_among([0.0, 1e-20], 1e-18)
  expect (faint.at, faint.deflection, faint.may_be_rounding) == (0.0, 1e-20, true)
  expect SpanChecks { name: "S", checks: [check_among([0.0]), faint] }.governing().deflection == 0.0
  expect not check_among([0.0, 2.0], 5.0).may_be_rounding
}

test "a narrowed span keeps its failures, and a tie keeps the span's order" {
  usages: List<(Text, F64)> = [("low", 0.2), ("tied", 0.5), ("over", 2.0), ("half", 0.5 + 1e-10)]
  checks = usages.map(((under, usage)) => Check { ..check_among([usage]), under })
  sound = SpanChecks { name: "S", checks: checks.filter(check => check.under != "over") }
  eased = sound.narrowed(["half", "tied", "low", "half"]) else panic("it has three of them")
  expect eased.checks.map(check => check.under) == ["low", "tied", "half"]
  expect eased.name == "S" and eased.governing().under == "tied" and eased.passes()
  expect sound.narrowed(["other"]) is none

  span = SpanChecks { name: "S", checks }
  failed = span.narrowed(["half", "low"]) else panic("it has two of them")
  expect failed.checks.map(check => check.under) == ["low", "over", "half"]
  expect failed.governing().under == "over"
  expect span.narrowed([each("low", "over", "other")])?.passes() == false
}

// A point of a member: where it is, and how it has moved.
data Spot { x: F64, y: F64, shift_x: F64, shift_y: F64 }
Spot is vector

fn spot_at(model: Model, response: Response, joint: Str) -> Spot {
  (place, moved) = (model.joints[position(joint)], response.displacements[position(joint)])
  Spot { x: place.x, y: place.y, shift_x: moved.x, shift_y: moved.y }
}

// The deflections at these distances along one of a span's members, straight from their definition.
fn plain_deflections(model: Model, response: Response, name: Str, places: [F64]) -> List<F64> {
  span = model.spans[0]
  var last = span.start
  for link in span.members.map(link => model.members[position(link)]) {
    last = if link.start == last { link.end } else { link.start }
  }

  origin = spot_at(model, response, span.start)
  line = spot_at(model, response, last) - origin
  length = line.x.hypot(line.y)
  member = model.members[position(name)]
  (a, b) = (spot_at(model, response, member.start), spot_at(model, response, member.end))
  shape = response.shape(name) else panic("the member is missing")
  places.map(at => {
    moved = shape.movement(at) else panic("it's off the member")
    place = a + (b - a) * (at / (b.x - a.x).hypot(b.y - a.y))
    spot = Spot { ..place, shift_x: moved.x, shift_y: moved.y } - origin
    share = if span.cantilever { 0.0 } else { (spot.x * line.x + spot.y * line.y) / length.powi(2) }
    net = spot - line * share
    (line.x * net.shift_y - line.y * net.shift_x) / length
  })
}

test "any span deflects as its check says where it says, and nowhere by more" (seed: u32) {
  var rng = random.new(seed), model = draw_sound_model(edit rng)
  model.spans = [draw_span(model, edit rng)]
  results = solve(model)
  expect results.spans[0].checks.map(check => check.under) == model.spans[0].under
  for check in results.spans[0].checks {
    response = results.get(check.under) else panic("the case is missing")
    there = plain_deflections(model, response, check.member, [check.at])[0]
    expect (there - check.deflection).abs() <= 1e-9 * there.abs() + 1e-11
    for name in model.spans[0].members {
      length = response.members[position(name)].length()
      places = List.filled_by(201, i => length * F64(i) / 200.0)
      expect plain_deflections(model, response, name, places)
        .all(found => found.abs() <= check.deflection.abs() + 1e-11)
    }
  }
}
