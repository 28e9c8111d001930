import random
import ./frame/analysis { analyze }
import ./frame/drawn { draw_case, draw_frame }
import ./frame/model { Combination, JointLoad, LoadCase, Model, Settlement, Support }
import ./frame/samples { beam, fixed, pin, steel_frame }
import ./frame/stability { Movement, Restraint }

fn mechanism(joint: Str, is_positive: Bool) -> Mechanism {
  Mechanism {
    movements: Direction.all.map(direction => Movement { joint, direction, is_positive }),
    restraint: Restraint { joint, direction: :y },
  }
}

test "each mechanism is put in words" {
  expect text_report(:unstable([mechanism("A", true), mechanism("B", false)]), 1) == """
    The frame is unstable, so there are no results. It can move freely in 2 independent ways.

    Mechanism 1, which holding A in y would stop:
      A moves right (x), moves up (y), turns counterclockwise

    Mechanism 2, which holding B in y would stop:
      B moves left (x), moves down (y), turns clockwise

    """
}

// The cells in each row of the tables, without their titles and headings.
fn printed_rows(outcome: Outcome, divisions: Int = 1) -> List<List<Text>> {
  var rows = List<List<Text>>()
  for block in text_report(outcome, divisions).split_text("\n\n") {
    for i, line in block.lines() {
      if i >= 2 { rows.push(line.words().map(word => Text(word))) }
    }
  }

  rows
}

// The rows for a cantilever whose tip moves by a millionth of a load in x, or of one in y. It's
// 1,000 long, so forces, moments, distances and rotations are all far apart in size.
fn cantilever_rows(fx: F64, fy: F64) -> List<Text> {
  var model = beam(1000.0, [fixed("A")])
  model.members[0].ea = 1e9
  model.members[0].ei = 1e15 / 3.0
  model.cases = [LoadCase { name: "load", joint_loads: [JointLoad { joint: "B", fx, fy }] }]
  printed_rows(analyze(model)).map(cells => cells.join(" "))
}

test "a bend is shown down to 1e-13 of the total force and the largest movement" {
  expect cantilever_rows(5.0, 1.2e-12) == [
    "A 0 0 0",
    "B 5e-06 1.2e-18 1.8e-21",
    "A -5 -1.2e-12 -1.2e-09",
    "AB 0 5 -1.2e-12 1.2e-09",
    "AB 1000 5 -1.2e-12 0",
  ]

  expect cantilever_rows(5.0, 3e-13)
    == ["A 0 0 0", "B 5e-06 0 0", "A -5 0 0", "AB 0 5 0 0", "AB 1000 5 0 0"]
}

test "a stretch is shown down to 1e-13 of the total force and the largest movement" {
  expect cantilever_rows(2e-12, 5.0) == [
    "A 0 0 0",
    "B 2e-18 5e-06 7.5e-09",
    "A -2e-12 -5 -5000",
    "AB 0 2e-12 -5 5000",
    "AB 1000 2e-12 -5 0",
  ]

  expect cantilever_rows(1e-12, 5.0)
    == ["A 0 0 0", "B 0 5e-06 7.5e-09", "A 0 -5 -5000", "AB 0 0 -5 5000", "AB 1000 0 -5 0"]
}

fn rows_under(
  frame: Model,
  joint_loads: [JointLoad],
  settlements: [Settlement] = [],
) -> List<Text> {
  cases = [LoadCase { name: "load", joint_loads, settlements }]
  printed_rows(analyze(Model { ..frame, cases })).map(cells => cells.join(" "))
}

fn weight(joint: Str) -> JointLoad { JointLoad { joint, fy: -10.0 } }
fn sinking(joint: Str) -> Settlement { Settlement { joint, direction: :y, amount: -0.01 } }

// Two level spans of 4, of which AB has this stiffness in bending.
fn two_spans(ei: F64, supports: [Support]) -> Model {
  var frame = steel_frame([(0.0, 0.0), (4.0, 0.0), (8.0, 0.0)], ["AB", "BC"], supports)
  frame.members[0].ei = ei
  frame
}

test "a cantilever's forces are shown beside a rigid member that settles" {
  frame = two_spans(each(1e20, 1e60), [fixed("A"), fixed("B")])
  expect rows_under(frame, [weight("C")], [sinking("A")]).last_items(2)
    == ["BC 0 0 10 -40", "BC 4 0 10 0"]
}

test "a settlement's ordinary forces are shown beside its huge ones" {
  frame = two_spans(1e20, [fixed("A"), fixed("B"), fixed("C")])
  expect rows_under(frame, [], [sinking("B")])[3..] == [
    "A 0 1.875e+17 3.75e+17",
    "B 0 -1.875e+17 3.75e+17",
    "C 0 18.75 -37.5",
    "AB 0 0 1.875e+17 -3.75e+17",
    "AB 4 0 1.875e+17 3.75e+17",
    "BC 0 0 -18.75 37.5",
    "BC 4 0 -18.75 -37.5",
  ]
}

test "an ordinary movement is shown beside a huge one" {
  expect rows_under(two_spans(1e-10, [fixed("B")]), [weight("A"), weight("C")])[..3]
    == ["A 0 -2.13333e+12 8e+11", "B 0 0 0", "C 0 -0.0213333 -0.008"]
}

test "a gable has clean zeros at its ridge and its pins" {
  points = [(0.0, 0.0), (0.0, 4.0), (3.0, 5.0), (6.0, 4.0), (6.0, 0.0)]
  gable = steel_frame(points, ["AB", "BC", "CD", "ED"], [pin("A"), pin("E")])
  rows = rows_under(gable, [weight("C")])
  expect rows[2] == "C 0 -0.00190735 0"
  expect rows[7].starts_with("AB 0 ") and rows[7].ends_with(" 0")
}

// A row's name, and its numbers. A hinged joint's rotation is none.
data WantedRow { name: Text, values: List<F64?> }

fn wanted_rows(response: Response, divisions: Int) -> List<WantedRow> {
  var rows = List<WantedRow>()
  for moved in response.displacements {
    rows.push(WantedRow { name: moved.joint, values: [moved.x, moved.y, moved.rotation] })
  }

  for held in response.reactions {
    rows.push(WantedRow { name: held.joint, values: [held.fx, held.fy, held.moment] })
  }

  for member in response.members {
    for cut in member.sections(divisions) {
      rows.push(WantedRow { name: member.name, values: [cut.at, cut.axial, cut.shear, cut.moment] })
    }
  }

  rows
}

test "the tables for a random frame have the library's numbers, to six digits" (seed: u32) {
  var rng = random.new(seed), model = draw_frame(edit rng)
  while analyze(model) is :unstable(_) { model = draw_frame(edit rng) }
  model.cases = [draw_case("dead", model, edit rng)]
  model.combinations = [Combination { name: "more", factors: Map.of_pairs([("dead", 1.4)]) }]
  :solved(results) = analyze(model) else panic("loads made it unstable")

  wanted = (results.cases + results.combinations).flat_map(response => wanted_rows(response, 3))
  rows = printed_rows(:solved(results), 3)
  expect rows.size == wanted.size
  for i, cells in rows {
    expect cells[0] == wanted[i].name and cells.size == 1 + wanted[i].values.size
    for k, cell in cells[1..] {
      if wanted[i].values[k] is some(value) {
        shown = cell.to_float() else panic("it's not a number")
        expect (shown - value).abs() <= 5.1e-6 * value.abs() + 1e-8
      } else {
        expect cell == "hinged"
      }
    }
  }
}

test "a name can't send control characters to the terminal" {
  name = "a\u{1b}[2Jb"
  var model = beam(4.0, [fixed(name)])
  model.joints[0].name = name
  model.members[0].name = name
  model.members[0].start = name
  model.cases = [LoadCase { name }]
  outcome = each(analyze(model), :unstable([mechanism(name, true)]))
  expect not text_report(outcome, 1).contains("\u{1b}")
}
