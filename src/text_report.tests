import random { Rng }
import ./frame/analysis { analyze }
import ./frame/drawn {
  clear_supports, draw_case, draw_frame, draw_sound_frame, draw_sound_model, draw_span,
  first_that_stands, position,
}
import ./frame/model {
  Combination, DistributedLoad, Hinges, Joint, JointLoad, LoadCase, Member, Model, PointLoad,
  Settlement, Span, Support,
}
import ./frame/samples { along, beam, fixed, on_joint, pin, roller, span_over, steel_frame }
import ./frame/solving { solve }
import ./frame/stability { Movement, Restraint }
import ./tables { all_rows, cells_of, table_rows }

fn mechanism(joint: Str, is_positive: Bool) -> Mechanism {
  Mechanism {
    movements: Direction.all.map(direction => Movement { joint, direction, is_positive }),
    restraint: Restraint { joint, direction: :y },
  }
}

test "each mechanism is put in words" {
  expect text_report(:unstable([mechanism("A", true), mechanism("B", false)]), 1) == """
    The frame is unstable, so there are no results. It can move freely in 2 independent ways.

    Mechanism 1, which holding A in y would stop:
      A moves right (x), moves up (y), turns counterclockwise

    Mechanism 2, which holding B in y would stop:
      B moves left (x), moves down (y), turns clockwise

    """
}

// The model's report, with its member movements.
fn full_report(model: Model, divisions: Int = 1) -> Text {
  text_report(analyze(model), divisions, true)
}

fn printed_rows(model: Model, divisions: Int = 1) -> List<Text> {
  all_rows(text_report(analyze(model), divisions))
}

fn printed_cells(model: Model, divisions: Int = 1) -> List<List<Text>> {
  printed_rows(model, divisions).map(line => cells_of(line))
}

test "members that cross aren't joined" {
  points = [(0.0, 0.0), (6.0, 0.0), (3.0, -3.0), (3.0, 3.0)]
  var model = steel_frame(points, ["AB", "CD"], [pin("A"), roller("B"), pin("C"), pin("D")])
  model.cases = [along(DistributedLoad { member: "AB", wy: -4.0 })]
  report = full_report(model)
  expect table_rows(report, "Reactions") == ["A 0 12 0", "B 0 12 0", "C 0 0 0", "D 0 0 0"]
  expect table_rows(report, "Member forces")
    == ["AB 0 0 12 0", "AB 3 0 0 18", "AB 6 0 -12 0", "CD 0 0 0 0", "CD 6 0 0 0"]
}

test "two joints in one place aren't joined" {
  points = [(0.0, 0.0), (4.0, 0.0), (4.0, 0.0), (8.0, 0.0)]
  var model = steel_frame(points, ["AB", "CD"], [fixed("A"), fixed("D")])
  model.cases = [on_joint(JointLoad { joint: "B", fy: -3.0 })]
  report = full_report(model)
  expect table_rows(report, "Joint movements")
    == ["A 0 0 0", "B 0 -0.0064 -0.0024", "C 0 0 0", "D 0 0 0"]
  expect table_rows(report, "Reactions") == ["A 0 3 12", "D 0 0 0"]
}

test "a three-hinged arch stands, and its crown has no rotation" {
  var model = steel_frame([(0.0, 0.0), (4.0, 3.0), (8.0, 0.0)], ["AB", "BC"], [pin("A"), pin("C")])
  model.members[0].hinges = :end
  model.members[1].hinges = :start
  distributed_loads = ["AB", "BC"].map(member => DistributedLoad { member, wy: -2.0 })
  model.cases = [LoadCase { name: "load", distributed_loads }]
  report = full_report(model)
  expect table_rows(report, "Reactions") == ["A 6.66667 10 0", "C -6.66667 10 0"]
  expect table_rows(report, "Joint movements")[1] == "B 0 -6.94444e-05 hinged"
  expect table_rows(report, "Member forces").filter(line => line.starts_with("AB"))
    == ["AB 0 -11.3333 4 0", "AB 2.5 -8.33333 0 5", "AB 5 -5.33333 -4 0"]
}

// The rows for a cantilever whose tip moves by a millionth of a load in x, or of one in y. It's
// 1,000 long, so forces, moments, distances and rotations are all far apart in size.
fn cantilever_rows(fx: F64, fy: F64) -> List<Text> {
  var model = beam(1000.0, [fixed("A")])
  model.members[0].ea = 1e9
  model.members[0].ei = 1e15 / 3.0
  model.cases = [LoadCase { name: "load", joint_loads: [JointLoad { joint: "B", fx, fy }] }]
  printed_rows(model)
}

test "a tiny bend is shown beside a stretch" {
  expect cantilever_rows(5.0, 1.2e-12) == [
    "A 0 0 0",
    "B 5e-06 1.2e-18 1.8e-21",
    "A -5 -1.2e-12 -1.2e-09",
    "AB 0 5 -1.2e-12 1.2e-09",
    "AB 1000 5 -1.2e-12 0",
  ]

  expect cantilever_rows(5.0, 3e-13) == [
    "A 0 0 0",
    "B 5e-06 3e-19 4.5e-22",
    "A -5 -3e-13 -3e-10",
    "AB 0 5 -3e-13 3e-10",
    "AB 1000 5 -3e-13 0",
  ]
}

test "a tiny stretch is shown beside a bend" {
  expect cantilever_rows(2e-12, 5.0) == [
    "A 0 0 0",
    "B 2e-18 5e-06 7.5e-09",
    "A -2e-12 -5 -5000",
    "AB 0 2e-12 -5 5000",
    "AB 1000 2e-12 -5 0",
  ]

  expect cantilever_rows(1e-12, 5.0) == [
    "A 0 0 0",
    "B 1e-18 5e-06 7.5e-09",
    "A -1e-12 -5 -5000",
    "AB 0 1e-12 -5 5000",
    "AB 1000 1e-12 -5 0",
  ]
}

fn rows_under(
  frame: Model,
  joint_loads: [JointLoad],
  settlements: [Settlement] = [],
) -> List<Text> {
  cases = [LoadCase { name: "load", joint_loads, settlements }]
  printed_rows(Model { ..frame, cases })
}

fn weight(joint: Str) -> JointLoad { JointLoad { joint, fy: -10.0 } }
fn sinking(joint: Str) -> Settlement { Settlement { joint, direction: :y, amount: -0.01 } }

// Two level bays of 4, of which AB has this stiffness in bending.
fn two_bays(ei: F64, supports: [Support]) -> Model {
  var frame = steel_frame([(0.0, 0.0), (4.0, 0.0), (8.0, 0.0)], ["AB", "BC"], supports)
  frame.members[0].ei = ei
  frame
}

test "a cantilever's forces are shown beside a rigid member that settles" {
  frame = two_bays(each(1e20, 1e60), [fixed("A"), fixed("B")])
  expect rows_under(frame, [weight("C")], [sinking("A")]).last_items(2)
    == ["BC 0 0 10 -40", "BC 4 0 10 0"]
}

test "a settlement's ordinary forces are shown beside its huge ones" {
  frame = two_bays(1e20, [fixed("A"), fixed("B"), fixed("C")])
  expect rows_under(frame, [], [sinking("B")])[3..] == [
    "A 0 1.875e+17 3.75e+17",
    "B 0 -1.875e+17 3.75e+17",
    "C 0 18.75 -37.5",
    "AB 0 0 1.875e+17 -3.75e+17",
    "AB 4 0 1.875e+17 3.75e+17",
    "BC 0 0 -18.75 37.5",
    "BC 4 0 -18.75 -37.5",
  ]
}

// The beam AC is rigid in bending alone, so a stray force along it would reach the column.
test "a column's forces are shown under a sloping rigid beam that settles" {
  points = [(0.0, 4.0), (4.0, 5.0), (8.0, 6.0), (4.0, 0.0)]
  var frame = steel_frame(points, ["AB", "BC", "DB"], [fixed("A"), fixed("C"), fixed("D")])
  ei = each(1e20, 1e24)
  for edit member in frame.members[..2] { member.ei = ei }
  expect rows_under(frame, [], [sinking("A")]).last_items(2)
    == ["DB 0 -976.764 4.68142 -8.17414", "DB 5 -976.764 4.68142 15.233"]
}

test "an ordinary movement is shown beside a huge one" {
  expect rows_under(two_bays(1e-10, [fixed("B")]), [weight("A"), weight("C")])[..3]
    == ["A 0 -2.13333e+12 8e+11", "B 0 0 0", "C 0 -0.0213333 -0.008"]
}

test "a gable has clean zeros at its ridge and its pins" {
  points = [(0.0, 0.0), (0.0, 4.0), (3.0, 5.0), (6.0, 4.0), (6.0, 0.0)]
  gable = steel_frame(points, ["AB", "BC", "CD", "ED"], [pin("A"), pin("E")])
  rows = rows_under(gable, [weight("C")])
  expect rows[2] == "C 0 -0.00190735 0"
  expect rows[7].starts_with("AB 0 ") and rows[7].ends_with(" 0")
}

test "a truss's idle web has clean zeros, though rounding has bent its rafter" {
  points = [(0.1, 0.0), (1.2, 0.7), (3.4, 2.1), (6.7, 0.0), (2.3, 0.0)]
  members = ["AB", "BC", "CD", "AE", "ED", "EC", "BE"]
  var truss = steel_frame(points, members, [pin("A"), roller("D")])
  for edit member in truss.members { member.hinges = :both }
  expect rows_under(truss, [weight("C")]).last_items(2) == ["BE 0 0 0 0", "BE 1.30384 0 0 0"]
}

test "supports that settle in a line leave clean zeros" {
  frame = two_bays(1e4, [pin("A"), roller("B"), roller("C")])
  settlements = [("A", 0.01), ("B", 0.02), ("C", 0.03)].map(((joint, amount)) => {
    Settlement { joint, direction: :y, amount }
  })

  expect rows_under(frame, [], settlements)[3..].all(line => line.ends_with(" 0 0 0"))
}

test "loads and settlements that cancel as decimals leave clean zeros" {
  amounts = [0.1, 0.2, -0.3]
  loads = [JointLoad { joint: "C", fx: 1e4 }] + amounts.map(fy => JointLoad { joint: "C", fy })
  settlements = amounts.map(amount => Settlement { joint: "A", direction: :y, amount })
  expect rows_under(two_bays(1e4, [fixed("A"), fixed("B")]), loads, settlements)[..5]
    == ["A 0 0 0", "B 0 0 0", "C 0.04 0 0", "A 0 0 0", "B -10000 0 0"]
}

test "a load along a sloping member leaves clean zeros across it" {
  var frame = steel_frame([(0.0, 0.0), (3.0, 4.0)], ["AB"], [fixed("A"), fixed("B")])
  point_loads = [PointLoad { member: "AB", at: 2.0, fx: 3.0, fy: 4.0 }]
  frame.cases = [LoadCase { name: "load", point_loads }]
  expect printed_cells(frame)[4..].all(cells => cells[3..] == ["0", "0"])
}

test "a rigid member's real forces are shown when it settles as one body" {
  frame = two_bays(each(1e20, 1e32), [fixed("A")])
  expect rows_under(frame, [weight("B")], [sinking("A")])[4..6] == ["AB 0 0 10 -40", "AB 4 0 10 0"]
}

test "a rigid beam's real forces are shown when both its ends settle alike, beside huge ones" {
  points = [(0.0, 0.0), (4.0, 0.0), (8.0, 0.0), (12.0, 0.0)]
  var frame = steel_frame(points, ["AB", "BC", "CD"], [fixed("A"), fixed("C"), fixed("D")])
  for edit member in frame.members { member.ei = 1e20 }
  expect rows_under(frame, [weight("B")], [sinking("A"), sinking("C")])[7..9]
    == ["AB 0 0 5 -10", "AB 4 0 5 10"]
}

test "what's left of opposite loads is shown down to about their 13th digit" {
  // The load on A is large, so that the case's total force doesn't decide.
  frame = steel_frame([(0.0, 0.0), (4.0, 0.0)], ["AB"], [fixed("A")])
  (left_over, shown) = each((1.0.ldexp(-38), "3.63798e-12"), (1.0.ldexp(-46), "0"))
  loads = [("A", 1e6), ("B", left_over - 1.0), ("B", 1.0)].map(((joint, fx)) => {
    JointLoad { joint, fx }
  })

  expect rows_under(frame, loads).last() == "AB 4 {shown} 0 0"
}

// A sound frame with one case, whose joint 0 is fixed.
fn draw_loaded_frame(edit rng: Rng) -> Model {
  frame = first_that_stands(() => {
    var model = draw_frame(edit rng)
    model.supports = [fixed("0")] + model.supports.filter(support => support.joint != "0")
    clear_supports(edit model)
    model
  })

  Model { ..frame, cases: [draw_case("load", frame, edit rng)] }
}

// One of its joints that can take a moment.
fn draw_rigid_joint(model: Model, edit rng: Rng) -> Joint {
  names = model.members.filter(member => not member.hinges.at_start).map(member => member.start)
  model.joints[position(rng.choice(names) else "0")]
}

// Adds a joint at an offset from another, and a member between them. Both get this name.
fn Model.add_arm(edit self, name: Str, root: Joint, offset: (F64, F64), ea: F64, ei: F64) {
  @joints.push(Joint { name, x: root.x + offset.0, y: root.y + offset.1 })
  @members.push(Member { name, start: root.name, end: name, ea, ei })
  clear_supports(edit self)
}

// Whether two rows have the same name and numbers, but for the rounding of their last digits.
fn is_same_row(found: [Text], wanted: [Text]) -> Bool {
  if found.size != wanted.size or found[0] != wanted[0] { return false }
  for k in 1..found.size {
    is_same = match (found[k].to_float(), wanted[k].to_float()) {
      (some(shown), some(value)) => (shown - value).abs() <= 1.1e-5 * value.abs() + 1e-8
      else => found[k] == wanted[k]
    }

    if not is_same { return false }
  }

  true
}

// The rows of the drawn joints and members, whose names are numbers. A repeat is left out, since
// rounding decides whether a peak at a member's very end gets a row of its own.
fn drawn_rows(model: Model) -> List<List<Text>> {
  var rows = List<List<Text>>()
  for cells in printed_cells(model) {
    is_repeat = rows.last() is some(last) and is_same_row(cells, last)
    if cells[0].to_int() is not none and not is_repeat { rows.push(cells) }
  }

  rows
}

fn expect_same_drawn_rows(model: Model, reference: Model) {
  (found, wanted) = (drawn_rows(model), drawn_rows(reference))
  expect found.size == wanted.size
  for i, cells in wanted { expect is_same_row(found[i], cells) }
}

// An arm passes its load on to the frame, however far it bends.
test "an arm's huge movement changes nothing that's shown of the frame it hangs from" (seed: u32) {
  var rng = random.new(seed), model = draw_loaded_frame(edit rng)
  root = draw_rigid_joint(model, edit rng)
  model.add_arm("arm", root, (1.0 + rng.float(), F64(rng.between(-2, 2))), 1e3, 1e2)
  model.cases[0].joint_loads.push(weight("arm"))

  var soft = copy model
  soft.members[soft.members.size - 1].ei = 10.0.pow(-10.0 - 4.0 * rng.float())
  expect_same_drawn_rows(soft, model)
}

// A drawn frame whose joint 0 has lost its support, and is held between two props that are in line.
fn draw_propped_frame(offset: (F64, F64), ea: F64, ei: F64, edit rng: Rng) -> Model {
  var model = draw_loaded_frame(edit rng)
  model.supports = model.supports[1..] + [fixed("left"), fixed("right")]
  model.cases[0].settlements.retain(settlement => settlement.joint != "0")
  for (name, side) in [("left", -1.0), ("right", 1.0)] {
    model.add_arm(name, model.joints[0], (side * offset.0, side * offset.1), ea, ei)
  }

  model
}

// Shifts the props' supports in opposite ways, and turns them the same way.
fn settle_props(take model: Model, shift: (F64, F64), turn: F64) -> Model {
  for (joint, side) in [("left", -1.0), ("right", 1.0)] {
    for i, amount in [side * shift.0, side * shift.1, turn] {
      model.cases[0].settlements.push(Settlement { joint, direction: Direction.all[i], amount })
    }
  }

  model
}

// Settling alike toward the joint, the props only squeeze each other.
test "huge forces in its props change nothing that's shown of the frame they hold" (seed: u32) {
  var rng = random.new(seed)
  stiffness = 10.0.pow(16.0 + 8.0 * rng.float())
  (run, rise) = (F64(rng.between(1, 3)), F64(rng.between(-2, 2)))
  model = draw_propped_frame((run, rise), stiffness, stiffness, edit rng)
  expect_same_drawn_rows(settle_props(model, (-0.01 * run, -0.01 * rise), 0.0), model)
}

// The props bend into a cubic that leaves the joint where it was. Along their length they're soft.
test "a huge shear in its props changes nothing that's shown of the frame they hold" (seed: u32) {
  var rng = random.new(seed)
  (run, rise) = (F64(rng.between(1, 3)), F64(rng.between(-2, 2)))
  model = draw_propped_frame((run, rise), 1e3, 10.0.pow(14.0 + 5.0 * rng.float()), edit rng)
  expect_same_drawn_rows(settle_props(model, (-rise / 128.0, run / 128.0), 3.0 / 128.0), model)
}

test "an overhang with no load on it has clean zeros, on any frame" (seed: u32) {
  var rng = random.new(seed), model = draw_loaded_frame(edit rng)
  var root = draw_rigid_joint(model, edit rng)
  for name in ["inner", "outer"] {
    model.add_arm(name, root, (1.0 + rng.float(), F64(rng.between(-2, 2))), 1e3, 1e2)
    root = model.joints[model.joints.size - 1]
  }

  for cells in printed_cells(model, 2).last_items(6) { expect cells[2..] == ["0", "0", "0"] }
}

// A row's name, and its numbers. A hinged joint's rotation is none.
data WantedRow { name: Text, values: List<F64?> }

fn wanted_rows(response: Response, divisions: Int) -> List<WantedRow> {
  var rows = List<WantedRow>()
  for moved in response.displacements {
    rows.push(WantedRow { name: moved.joint, values: [moved.x, moved.y, moved.rotation] })
  }

  for held in response.reactions {
    rows.push(WantedRow { name: held.joint, values: [held.fx, held.fy, held.moment] })
  }

  for member in response.members {
    for cut in member.sections(divisions) {
      rows.push(WantedRow { name: member.name, values: [cut.at, cut.axial, cut.shear, cut.moment] })
    }
  }

  rows
}

test "the tables for a random frame have the library's numbers, to six digits" (seed: u32) {
  var rng = random.new(seed), model = draw_sound_frame(edit rng)
  model.cases = [draw_case("dead", model, edit rng)]
  model.combinations = [Combination { name: "more", factors: Map.of_pairs([("dead", 1.4)]) }]
  results = solve(model)

  wanted = (results.cases + results.combinations).flat_map(response => wanted_rows(response, 3))
  rows = printed_cells(model, 3)
  expect rows.size == wanted.size
  for i, cells in rows {
    expect cells[0] == wanted[i].name and cells.size == 1 + wanted[i].values.size
    for k, cell in cells[1..] {
      if wanted[i].values[k] is some(value) {
        shown = cell.to_float() else panic("it's not a number")
        expect (shown - value).abs() <= 5.1e-6 * value.abs() + 1e-8
      } else {
        expect cell == "hinged"
      }
    }
  }
}

test "a name can't send control characters to the terminal" {
  name = "a\u{1b}[2Jb"
  var model = beam(4.0, [fixed(name)])
  model.joints[0].name = name
  model.members[0].name = name
  model.members[0].start = name
  model.cases = [LoadCase { name }]
  model.spans = [Span { name, start: name, members: [name], limit: 1.0, under: [name] }]
  outcome = each(analyze(model), :unstable([mechanism(name, true)]))
  expect not text_report(outcome, 1, each(false, true)).contains("\u{1b}")
}

fn movement_rows(frame: Model, case: LoadCase, divisions: Int = 1) -> List<Text> {
  table_rows(full_report(Model { ..frame, cases: [case] }, divisions), "Member movements")
}

test "a rafter's movements come from both bending and stretching" {
  points = [(0.0, 0.0), (0.0, 4.0), (4.0, 7.0), (8.0, 4.0), (8.0, 0.0)]
  gable = steel_frame(points, ["AB", "BC", "CD", "ED"], [pin("A"), pin("E")])
  snow = DistributedLoad { member: "BC", from: 1.0, wy: -4.0, wy_end: -10.0 }
  expect movement_rows(gable, along(snow), 2).filter(line => line.starts_with("BC")) == [
    "BC 0 -7.52468e-05 -7.52e-05",
    "BC 2.5 0.00398529 -0.00554392",
    "BC 2.98415 0.00453311 -0.00628148",
    "BC 5 0.00459147 -0.00636952",
  ]
}

test "an ordinary sag is shown beside a huge movement" {
  case = LoadCase {
    ..along(DistributedLoad { member: "BC", wy: -12.0 }),
    joint_loads: [weight("A")],
  }

  rows = movement_rows(two_bays(1e-10, [fixed("B"), fixed("C")]), case)
  expect rows[0] == "AB 0 0 -2.13333e+12"
  expect rows[3..] == ["BC 0 0 0", "BC 2 0 -0.0008", "BC 4 0 0"]
}

test "a member that bends hugely still shows its stretch, and its ordinary end" {
  case = LoadCase { name: "load", joint_loads: [JointLoad { joint: "A", fx: -5.0, fy: -10.0 }] }
  expect movement_rows(two_bays(1e-10, [fixed("C")]), case, 2)[1..4]
    == ["AB 2 -3e-05 -6.66667e+11", "AB 2.3094 -2.8453e-05 -4.91093e+11", "AB 4 -2e-05 -0.0533333"]
}

test "a member's movements have clean zeros where its loads cancel or run along it" {
  var frame = steel_frame([(0.0, 0.0), (3.0, 4.0)], ["AB"], [fixed("A"), fixed("B")])
  frame.members[0].ei = each(1e4, 0.01)
  distributed_loads = [0.1, 0.2, -0.3].map(wy => DistributedLoad { member: "AB", wy })
  case = each(
    LoadCase { name: "load", distributed_loads },
    LoadCase {
      name: "load",
      point_loads: [1.0, -1.0].map(side => {
        PointLoad { member: "AB", at: 2.5 + 1.1 * side, fx: 3.0 * side, fy: 4.0 * side }
      }),
    },
  )

  expect movement_rows(frame, case, 2) == ["AB 0 0 0", "AB 2.5 0 0", "AB 5 0 0"]
}

test "a peak that six digits can't tell from a division isn't repeated" {
  snow = DistributedLoad { member: "AB", wy: -2.0, wy_end: -2.00005 }
  expect movement_rows(beam(6.0, [pin("A"), roller("B")]), along(snow), 2).size == 3
}

test "the member movements of a random frame are the library's, to six digits" (seed: u32) {
  var rng = random.new(seed)
  model = draw_sound_model(edit rng)
  results = solve(model)
  wanted = results.combinations[0].shapes().flat_map(shape => {
    shape.movements(3).map(moved => row([shape.name(), "{moved.at}", "{moved.x}", "{moved.y}"]))
  })

  rows = table_rows(full_report(model, 3), "Member movements")
  expect rows.size == wanted.size
  for i, line in rows { expect is_same_row(cells_of(line), wanted[i]) }
}

fn span_row(frame: Model, case: LoadCase, span: Span) -> Text {
  table_rows(full_report(Model { ..frame, cases: [case], spans: [span] }), "Span checks")[0]
}

test "a span that only follows a settlement shows clean zeros, at its start" {
  frame = beam(6.0, [pin("A"), roller("B")], each(Hinges.all))
  case = LoadCase { name: "load", settlements: [Settlement { ..sinking("B"), amount: -0.05 }] }
  expect span_row(frame, case, span_over("A", ["AB"], 360.0)) == "S load 0 AB 0 0.0166667 0 ok"
}

test "a truss's loaded member lists only its ends" {
  points = [(0.0, 0.0), (4.0, 0.0), (8.0, 0.0), (4.0, 3.0)]
  var truss = steel_frame(points, ["AB", "BC", "AD", "DC", "BD"], [pin("A"), roller("C")])
  for edit member in truss.members { (member.hinges, member.ei) = (:both, 0.0) }
  (case, count) = each(
    (LoadCase { name: "hang", joint_loads: [JointLoad { joint: "B", fy: -60.0 }] }, 3),
    (along(DistributedLoad { member: "BC", wy: -1.0 }), 2),
  )

  expect movement_rows(truss, case, 2).count(line => line.starts_with("BC")) == count
}

test "a span's ordinary check is shown beside a huge movement" {
  var case = along(DistributedLoad { member: "BC", wy: -12.0 })
  case.joint_loads = [weight("A")]
  expect span_row(two_bays(1e-10, [fixed("B"), fixed("C")]), case, span_over("B", ["BC"], 360.0))
    == "S load -0.0008 BC 2 0.0111111 0.072 ok"
}

// A drawn frame with a span, which nothing holds but an arm from joint 0. That's its last member.
fn draw_hanging_model(edit rng: Rng) -> Model {
  first_that_stands(() => {
    var model = draw_sound_model(edit rng)
    model.spans = [draw_span(model, edit rng)]
    model.spans[0].cantilever = false
    for edit case in model.cases { case.settlements = [] }
    model.add_arm("arm", model.joints[0], (1.0 + rng.float(), F64(rng.between(-2, 2))), 1e3, 1e2)
    model.supports = [fixed("arm")]
    model
  })
}

test "a span's check is the same when its whole frame swings hugely far" (seed: u32) {
  var rng = random.new(seed), model = draw_hanging_model(edit rng)
  wanted = printed_cells(model).last_items(1)[0]
  model.members[model.members.size - 1].ei = 10.0.pow(-10.0 - 3.0 * rng.float())
  expect is_same_row(printed_cells(model).last_items(1)[0], wanted)
}

test "a span that moves as one body shows clean zeros, on any frame" (seed: u32) {
  var rng = random.new(seed), model = draw_hanging_model(edit rng)
  settlement = Settlement { joint: "arm", direction: Direction.all[rng.below(3)], amount: 0.01 }
  model.cases = [
    LoadCase { name: "dead", joint_loads: [weight("0")] },
    LoadCase { name: "live", settlements: [settlement] },
  ]

  cells = printed_cells(model).last_items(1)[0]
  expect cells[1] == model.spans[0].under[0] and cells[2] == "0" and cells[6] == "0"
}

test "asking for deflections and checks changes no other number" (seed: u32) {
  var rng = random.new(seed)
  model = draw_sound_model(edit rng)
  plain = solve(model)
  checked = solve(Model { ..model, spans: [draw_span(model, edit rng)] })
  expect (checked.cases + checked.combinations).map(response => wanted_rows(response, 3))
    == (plain.cases + plain.combinations).map(response => wanted_rows(response, 3))

  report = text_report(:solved(checked), 3, true)
  others = report.split_text("\n\n").filter(block => {
    not block.starts_with("Member movements") and not block.starts_with("Span checks")
  })

  expect others.join("\n\n") + "\n" == text_report(:solved(plain), 3)
}
