// These tests run the real main on a simulated machine.
import json
import server/scenarios { CommandResult, run_command }
import ./frame/model { DistributedLoad, Joint, JointLoad, LoadCase, Span, Support }
import ./frame/response { Displacement, Reaction }
import ./frame/samples { along, on_joint, pin, roller, span_over, steel_frame }
import ./frame/sections { Section }
import ./frame/solving { solve }
import ./tables { all_rows, table_rows }

const readme: Str = embed "../README.md"
const portal: Str = embed "../examples/portal.json"
const sway: Str = embed "../examples/sway.json"
const beam: Str = embed "../examples/beam.json"
const joist: Str = embed "../examples/joist.json"
const overhang: Str = embed "../examples/overhang.json"

fn with_tool(scene: fn()) {
  scenarios.run(main, autostart: false, files: [("portal", portal), ("sway", sway)], scene)
}

fn run_on(model: Model, options: Str = "") -> CommandResult {
  run_command(options, input: json.encode(model))
}

test "a stable frame's results are tables, without rounding noise" with scenarios {
  expected = """
    == Case snow ==

    Joint movements
    joint  x  y  rotation
    A      0  0    -0.036
    B      0  0    hinged

    Reactions
    joint  fx  fy  moment
    A       0   6       0
    B       0   6       0

    Member forces
    member  at  axial  shear  moment
    AB       0      0      6       0
    AB       2      0      2       8
    AB       3      0      0       9
    AB       4      0     -2       8
    AB       6      0     -6       0

    """
  with_tool(() => {
    expect run_command("--divisions 3", input: beam) == CommandResult { stdout: expected }
  })
}

test "the README shows its first model as it is, and what the command really prints"
    with scenarios {
  shown = readme.replace("\n    ", "\n")
  expect shown.contains("\n\n{beam}\n")
  with_tool(() => {
    for model in [beam, sway] {
      expect shown.contains("prints:\n\n{run_command("", input: model).stdout}\n")
    }
  })
}

test "every case is reported, and then every combination" with scenarios {
  with_tool(() => {
    expect run_command("portal").stdout.lines().filter(line => line.starts_with("=="))
      == ["== Case snow ==", "== Case wind ==", "== Case sinking ==", "== Combination storm =="]
    expect run_command("-", input: `{"joints": [], "members": []}`)
      == CommandResult { stdout: "The frame is stable, and has no load cases.\n" }
  })
}

test "an unstable frame is explained, and exits with 1" with scenarios {
  expected = """
    The frame is unstable, so there are no results. It can move freely in 1 way.

    Mechanism 1, which holding A in rotation would stop:
      A turns counterclockwise
      B moves left (x), turns counterclockwise
      C moves left (x), turns counterclockwise
      D turns counterclockwise

    """
  with_tool(() => {
    expect run_command("sway") == CommandResult { exit_code: 1, stdout: expected }
  })
}

test "mechanisms in separate pieces are in the model's order, and a spin is last" with scenarios {
  var model = steel_frame([(0.0, 0.0), (6.0, 0.0)], ["AB"], [pin("A"), roller("P")])
  model.joints.insert(0, Joint { name: "P", x: 20.0, y: 0.0 })
  model.joints.push(Joint { name: "Q", x: 30.0, y: 0.0 })
  model.members[0].hinges = :both
  model.supports.push(Support { joint: "Q", holds: [:x] })
  model.cases = [on_joint(JointLoad { joint: "A", moment: 1.0 })]
  expected = """
    The frame is unstable, so there are no results. It can move freely in 4 independent ways.

    Mechanism 1, which holding P in x would stop:
      P moves right (x)

    Mechanism 2, which holding B in y would stop:
      B moves up (y)

    Mechanism 3, which holding Q in y would stop:
      Q moves up (y)

    Mechanism 4, which holding A in rotation would stop:
      A turns counterclockwise

    """
  with_tool(() => {
    expect run_on(model) == CommandResult { exit_code: 1, stdout: expected }
  })
}

test "--json gives the results" with scenarios {
  with_tool(() => {
    report = json.parse(run_command("--json", input: beam).stdout)
    expect report.at("status").text() == "solved"
    snow = report.at("cases").item(0)
    expect (snow.at("displacements").item(0).at("rotation").float() + 0.036).abs() < 1e-15
    expect snow.at("displacements").item(1).at("rotation").opt_float() is none
    expect (snow.at("reactions").item(1).at("fy").float() - 6.0).abs() < 1e-13
    peak = snow.at("members").item(0).at("sections").item(1)
    expect (peak.at("moment").float() - 9.0).abs() < 1e-13
  })
}

// What --json prints for a stable frame, as another program would declare it.
data Printed { status: Text, cases: List<PrintedResponse>, combinations: List<PrintedResponse> }
data PrintedMember { name: Text, sections: List<Section> }

data PrintedResponse {
  name: Text,
  displacements: List<Displacement>,
  reactions: List<Reaction>,
  members: List<PrintedMember>,
}

Printed is json.Json

test "--json gives every digit of each case and combination, with its divisions" with scenarios {
  results = solve(json.decode<Model>(portal))
  wanted = results.cases + results.combinations
  with_tool(() => {
    printed = json.decode_strict<Printed>(run_command("portal --json --divisions 7").stdout)
    expect (printed.cases.size, printed.combinations.size) == (3, 1)
    for i, found in printed.cases + printed.combinations {
      expect found.name == wanted[i].name
      expect found.displacements == wanted[i].displacements
      expect found.reactions == wanted[i].reactions
      expect found.members == wanted[i].members.map(member => {
        PrintedMember { name: member.name, sections: member.sections(7) }
      })
    }
  })
}

test "--deflections adds a table to each case and combination" with scenarios {
  added = """

    Member movements
    member  at  x        y
    AB       0  0        0
    AB       3  0  -0.0675
    AB       6  0        0

    """
  with_tool(() => {
    expect run_command("--deflections", input: beam)
      == CommandResult { stdout: run_command("", input: beam).stdout + added }
    expect run_command("portal --deflections").stdout.count("Member movements") == 4
    expect run_command("sway --deflections") == run_command("sway")
  })
}

test "--deflections adds every digit of each member's movements to the JSON" with scenarios {
  results = solve(json.decode<Model>(portal))
  with_tool(() => {
    report = json.parse(run_command("portal --json --deflections --divisions 3").stdout)
    for i, shape in results.combinations[0].shapes() {
      printed = report.at("combinations").item(0).at("members").item(i).at("movements").items()
      expect printed.map(
        moved => (moved.at("at").float(), moved.at("x").float(), moved.at("y").float())
      ) == shape.movements(3).map(moved => (moved.at, moved.x, moved.y))
    }
  })
}

test "--json gives an unstable frame's mechanisms, and no numbers" with scenarios {
  expected = `{"status":"unstable","mechanisms":[{"movements":[`
    + `{"joint":"A","direction":"rotation","is_positive":true},`
    + `{"joint":"B","direction":"y","is_positive":true}],`
    + `"restraint":{"joint":"A","direction":"rotation"}}]}`
  with_tool(() => {
    expect run_command("--json", input: beam.replace(`["y"]`, `["x"]`))
      == CommandResult { exit_code: 1, stdout: "{expected}\n" }
  })
}

test "a span that fails ends the tables, and exits with 5" with scenarios {
  ending = """
    Member movements
    member  at  x          y
    AB       0  0          0
    AB       3  0  -0.041875
    AB       6  0      -0.05

    Span checks
    span   under  deflection  member  at    allowed   usage  result
    floor   both   -0.016875      AB   3  0.0166667  1.0125   FAILS

    """
  with_tool(() => {
    result = run_command("--deflections --divisions 2", input: joist)
    expect result.exit_code == 5 and result.stdout.ends_with(ending)
    expect result.stdout.count("Member forces") == 3
    eased = run_command("", input: joist.replace("360", "300"))
    expect eased.exit_code == 0 and eased.stdout.ends_with("0.02  0.84375      ok\n")
  })
}

test "--json gives every check, and exits with 5 if any span fails" with scenarios {
  easy = `{"name": "easy", "start": "B", "members": ["AB"], "limit": 1, "under": ["live"]}`
  with_tool(() => {
    result = run_command("--json", input: joist.replace(`"spans": [`, `"spans": [` + easy + ","))
    expect result.exit_code == 5
    report = json.parse(result.stdout)
    expect report.at("spans").items().map(span => span.at("passes").bool()) == [true, false]
    floor = report.at("spans").item(1)
    expect floor.at("name").text() == "floor" and floor.at("governing").text() == "both"
    expect floor.at("checks").items().map(check => check.at("passes").bool())
      == [true, false, false]
    live = floor.at("checks").item(2)
    expect live.at("under").text() == "live" and live.at("member").text() == "AB"
    numbers = [("deflection", -0.016875), ("at", 3.0), ("allowed", 6.0 / 360.0), ("usage", 1.0125)]
    for (field, value) in numbers { expect (live.at(field).float() / value - 1.0).abs() < 1e-14 }
  })
}

fn span_rows(tables: Str) -> List<Text> { table_rows(tables, "Span checks") }

test "a span that runs over a support passes where one of its bays fails" with scenarios {
  points = [(0.0, 0.0), (6.0, 0.0), (12.0, 0.0)]
  var model = steel_frame(points, ["AB", "BC"], [pin("A"), roller("B"), roller("C")])
  distributed_loads = ["AB", "BC"].map(member => DistributedLoad { member, wy: -40.0 })
  model.cases = [LoadCase { name: "load", distributed_loads }]
  model.spans = [
    Span { ..span_over("A", ["AB"], 360.0), name: "bay" },
    Span { ..span_over("A", ["AB", "BC"], 360.0), name: "both" },
  ]

  with_tool(() => {
    result = run_on(model)
    expect result.exit_code == 5
    expect span_rows(result.stdout) == [
      "bay load -0.0280772 AB 2.52921 0.0166667 1.68463 FAILS",
      "both load -0.0280772 AB 2.52921 0.0333333 0.842315 ok",
    ]
  })
}

test "a span's checks keep their order when cases and combinations are mixed" with scenarios {
  mixed = overhang.replace(`["dead", "live", "service"]`, `["ULS 1", "hoist", "service"]`)
  with_tool(() => {
    result = run_command("--json", input: mixed)
    expect result.exit_code == 5
    report = json.parse(result.stdout)
    floor = report.at("spans").item(0)
    checks = floor.at("checks").items().list()
    expect checks.map(check => "{check.at("under").text()} {check.at("passes").bool()}")
      == ["ULS 1 false", "hoist true", "service true"]
    expect checks.map(check => check.at("deflection").float().round_to(8))
      == [-0.02176875, 0.00277128, -0.0151875]
    expect checks.map(check => check.at("at").float().round_to(4)) == [3.0, 3.4641, 3.0]
    expect checks[0].at("usage").float().round_to(9) == 1.306125
    expect floor.at("governing").text() == "ULS 1"
  })
}

test "an unstable frame gets no checks, though a span's mistake comes first" with scenarios {
  sliding = joist.replace(`["x", "y"]`, `["y"]`)
  with_tool(() => {
    for options in ["", "--json"] {
      result = run_command(options, input: sliding)
      expect result.exit_code == 1 and not result.stdout.contains("floor")
    }

    expect run_command("", input: sliding.replace(`"ei": 1e4, `, "")) == refusal(
      2,
      `span "floor": the movements of "AB" are unknown under "both", since it's loaded and has no ei`,
    )
  })
}

fn refusal(exit_code: u8, message: Str) -> CommandResult {
  CommandResult { exit_code, stderr: "frame: {message}\n" }
}

test "bad input exits with 2" with scenarios {
  with_tool(() => {
    expect run_command("x") == refusal(2, `"x": no such file or folder`)
    expect run_command("", input: beam.replace(`"member": "AB"`, `"member": "BA"`))
      == refusal(2, `case "snow": there's no member named "BA"`)
    expect run_command("", input: "[,]").stderr.starts_with("frame: the model: ")
    expect run_command("portal --divisions 0").exit_code == 2
    expect run_command("", input: beam.replace("wy", "wz")) == refusal(
      2,
      "cases[0].distributed_loads[0].wz: line 5: the name at column 69 isn't allowed here",
    )
  })
}

test "of several mistakes, each is named once those before it are mended" with scenarios {
  points = [(0.0, 0.0), (6.0, 0.0), (12.0, 0.0)]
  var model = steel_frame(points, ["AC"], [pin("A"), roller("C"), roller("B"), pin("Z")])
  model.cases = [LoadCase { ..along(DistributedLoad { member: "ZZ", wy: -1.0 }), name: "d" }]
  model.spans = [Span { name: "floor", start: "A", members: ["AC"], limit: 0.0, under: ["d"] }]
  with_tool(() => {
    expect run_on(model, "--only snow") == unknown_choice("snow")
    expect run_on(model) == refusal(2, `the support at "Z": there's no joint named "Z"`)
    model.supports.truncate(3)
    expect run_on(model)
      == refusal(2, `the support at "B": it's on "AC", but no member is joined to it`)
    model.joints[1].y = 1.0
    expect run_on(model) == refusal(2, `case "d": there's no member named "ZZ"`)
    model.cases[0].distributed_loads = []
    expect run_on(model) == refusal(2, `span "floor": limit must be above zero`)
    model.spans = []
    result = run_on(model)
    expect result.exit_code == 1 and result.stdout.ends_with("stop:\n  B moves right (x)\n")
  })
}

test "a sliver exits with 2, and is named" with scenarios {
  with_tool(() => {
    expect run_command("", input: portal.replace(`"x": 6, "y": 4`, `"x": 1e-9, "y": 4`)) == refusal(
      2,
      `member "beam": it's only 1e-9 long, `
        + "and the shortest that's allowed in this frame is 0.000006",
    )
  })
}

// A beam from A to C, with a prop at B that isn't joined to it.
const propped: Str = `{"joints": [{"name": "A", "x": 0, "y": 0}, {"name": "B", "x": 6, "y": 0},`
  + `{"name": "C", "x": 12, "y": 0}],`
  + `"members": [{"name": "AC", "start": "A", "end": "C", "ea": 1e6, "ei": 1e4}],`
  + `"supports": [{"joint": "A", "holds": ["x", "y"]}, {"joint": "C", "holds": ["y"]},`
  + `{"joint": "B", "holds": ["y", "x"]}],`
  + `"cases": [{"name": "dead", "distributed_loads": [{"member": "AC", "wy": -4}]}]}`

test "a support that's on a member but isn't joined to it exits with 2" with scenarios {
  models = [
    propped.replace(`["y", "x"]`, `["x", "y"]`),
    propped.replace(`["y", "x"]`, `["y"]`),
    propped.replace(`"x": 6, "y": 0`, `"x": 6, "y": 0.01`),
    propped.replace(`"x": 6`, `"x": 12`),
  ]

  with_tool(() => {
    for model in models {
      expect run_command("", input: model)
        == refusal(2, `the support at "B": it's on "AC", but no member is joined to it`)
    }
  })
}

test "a field or a factor that's given twice is refused, since one would be dropped"
    with scenarios {
  with_tool(() => {
    expect run_command("", input: portal.replace(`"fx": 8`, `"fx": 8, "fx": 1`))
      == refusal(2, "cases[1].joint_loads[0].fx: appears twice")
    expect run_command("", input: portal.replace(`"snow": 1.5`, `"snow": 1.5, "snow": 1`))
      == refusal(2, "combinations[0].factors.snow: appears twice")
  })
}

const with_datum: Str = `{"joints": [{"name": "A", "x": 5412345, "y": 0},`
  + `{"name": "B", "x": 5412350.75, "y": 0}, {"name": "C", "x": 5412351, "y": 0},`
  + `{"name": "O", "x": 0, "y": 0}],`
  + `"members": [{"name": "AB", "start": "A", "end": "B", "ea": 1e6, "ei": 1e4},`
  + `{"name": "BC", "start": "B", "end": "C", "ea": 1e6, "ei": 1e6}],`
  + `"supports": [{"joint": "A", "holds": ["x", "y"]}, {"joint": "C", "holds": ["y"]},`
  + `{"joint": "O", "holds": ["x", "y"]}],`
  + `"cases": [{"name": "s", "settlements": [{"joint": "C", "direction": "y", "amount": -0.01}]}]}`

test "a beam at a map's coordinates is solved, with a pinned datum at the origin" with scenarios {
  with_tool(() => {
    result = run_command("", input: with_datum)
    expect result.exit_code == 0
    expect table_rows(result.stdout, "Joint movements")[..3]
      == ["A 0 0 -0.00166667", "B 0 -0.00958333 -0.00166667", "C 0 -0.01 -0.00166667"]
    expect table_rows(result.stdout, "Reactions") == ["A 0 0 0", "C 0 0 0", "O 0 0 0"]
    expect table_rows(result.stdout, "Member forces").all(row => row.ends_with(" 0 0 0"))
  })
}

test "an answer that floats can't hold exits with 3" with scenarios {
  with_tool(() => {
    result = run_command("", input: beam.replace("-2", "-1e308"))
    expect result.exit_code == 3 and result.stdout.is_empty()
    expect result.stderr.contains(`the forces for "snow" can't be balanced accurately`)
  })
}

test "a sag that floats can't hold exits with 3, if it's asked for" with scenarios {
  limp = beam.replace(`500, "hinges": "end"`, `1e-307, "hinges": "both"`)
  with_tool(() => {
    expect run_command("", input: limp).exit_code == 0
    for options in ["--deflections", "--deflections --json"] {
      result = run_command(options, input: limp)
      expect result.exit_code == 3 and result.stdout.is_empty()
    }
  })
}

fn titles(tables: Str) -> List<Text> {
  tables.lines().filter(line => line.starts_with("==")).map(line => "{line.trim_chars("=").trim()}")
}

test "--only prints a combination with all its loads, and without its cases" with scenarios {
  with_tool(() => {
    result = run_command("--only service", input: overhang)
    expect result.exit_code == 0 and titles(result.stdout) == ["Combination service"]
    expect table_rows(result.stdout, "Reactions") == ["A 0 27 0", "B 0 27 0"]
    expect span_rows(result.stdout) == ["floor service -0.0151875 AB 3 0.0166667 0.91125 ok"]
  })
}

test "--only prints each name once, in the model's order, and one of them governs" with scenarios {
  options = "--only hoist --only live --only dead --only live"
  with_tool(() => {
    tables = run_command(options, input: overhang).stdout
    expect titles(tables) == ["Case dead", "Case live", "Case hoist"]
    expect span_rows(tables)
      == ["floor live -0.0084375 AB 3 0.0166667 0.50625 ok", "tip hoist -0.0064 BC 2 0.016 0.4 ok"]

    printed = run_command("{options} --json", input: overhang).stdout
    report = json.parse(printed)
    expect report.at("cases").items().map(case => "{case.at("name").text()}")
      == ["dead", "live", "hoist"]
    expect printed.contains(`"combinations":[]`)
    floor = report.at("spans").item(0)
    expect floor.at("checks").items().map(check => "{check.at("under").text()}") == ["dead", "live"]
    expect floor.at("governing").text() == "live"
  })
}

test "--only leaves the span checks out if no span has a chosen name" with scenarios {
  options = `--only "ULS 1" --deflections --divisions 2`
  with_tool(() => {
    tables = run_command(options, input: overhang)
    expect tables.exit_code == 0 and titles(tables.stdout) == ["Combination ULS 1"]
    expect all_rows(tables.stdout).filter(row => row.starts_with("AB 3 "))
      == ["AB 3 0 0 58.05", "AB 3 0 -0.0217688"]
    expect not tables.stdout.contains("Span checks")

    result = run_command("{options} --json", input: overhang)
    expect result.exit_code == 0 and not result.stdout.contains("spans")
    expect result.stdout.contains(`"cases":[]`)
  })
}

// The name, the usage and the result of each check that the JSON has for the first span.
fn first_checks(printed: Str) -> List<Text> {
  report = json.parse(printed)
  report.at("spans").item(0).at("checks").items().map(check => {
    "{check.at("under").text()} {check.at("usage").float().round_to(9)} {check.at("passes").bool()}"
  })
}

test "--only shows a span that fails under any name, and exits with 5" with scenarios {
  strict = overhang.replace("360", "500")
  failure = "floor service -0.0151875 AB 3 0.012 1.26562 FAILS"
  with_tool(() => {
    for name in ["service", "dead", "ULS 1"] {
      result = run_command("--only '{name}'", input: strict)
      expect result.exit_code == 5 and span_rows(result.stdout) == [failure]
      expect titles(result.stdout) is [title] and title.ends_with(name)
    }

    hoist = run_command("--only hoist", input: strict)
    expect hoist.exit_code == 5
    expect span_rows(hoist.stdout) == [failure, "tip hoist -0.0064 BC 2 0.016 0.4 ok"]

    dead = run_command("--only dead --json", input: strict)
    expect dead.exit_code == 5
    expect dead.stdout.contains(`"name":"floor","passes":false,"governing":"service"`)
    expect first_checks(dead.stdout) == ["dead 0.5625 true", "service 1.265625 false"]
    expect first_checks(run_command("--only 'ULS 1' --json", input: strict).stdout)
      == ["service 1.265625 false"]
  })
}

test "--only keeps every check that fails, and no other that wasn't chosen" with scenarios {
  strict = overhang.replace("360", "800").replace("125", "400")
  with_tool(() => {
    failed = run_command("--only dead", input: strict)
    expect failed.exit_code == 5
    expect span_rows(failed.stdout) == [
      "floor service -0.0151875 AB 3 0.0075 2.025 FAILS",
      "tip hoist -0.0064 BC 2 0.005 1.28 FAILS",
    ]

    expect first_checks(run_command("--only dead --json", input: strict).stdout)
      == ["dead 0.9 true", "live 1.125 false", "service 2.025 false"]

    passed = run_command("--only dead", input: overhang)
    expect passed.exit_code == 0
    expect span_rows(passed.stdout) == ["floor dead -0.00675 AB 3 0.0166667 0.405 ok"]
  })
}

test "choosing every name is the same as leaving --only out" with scenarios {
  every_name = `--only "ULS 1" --only live --only service --only hoist --only dead`
  with_tool(() => {
    for options in ["", "--json", "--deflections --divisions 3", "--json --deflections"] {
      expect run_command("{options} {every_name}", input: overhang)
        == run_command(options, input: overhang)
    }
  })
}

test "--only hides no instability, mistake or inaccuracy in the rest of the model" with scenarios {
  hinged_tip = overhang.replace(`"end": "C"`, `"end": "C", "hinges": "end"`)
  models: List<(Text, u8)> = [
    (overhang.replace(`["x", "y"]`, `["y"]`), 1),
    (hinged_tip.replace(`"fy": -6`, `"moment": 1`), 1),
    (overhang.replace(`"joint": "C"`, `"joint": "D"`), 2),
    (overhang.replace(`["hoist"]`, `["crane"]`), 2),
    (overhang.replace("-5", "-1e308"), 3),
  ]

  with_tool(() => {
    for (model, exit_code) in models {
      result = run_command("--only dead", input: model)
      expect result.exit_code == exit_code and result == run_command("", input: model)
    }
  })
}

test "--only takes any name that a model can have" with scenarios {
  with_tool(() => {
    for name in ["-X wind", "--json", "1.35D+1.5L, a/b=c", " Böe "] {
      result = run_command("--only '{name}'", input: overhang.replace("ULS 1", name))
      expect result.stdout.starts_with("== Combination {name} ==\n")
    }
  })
}

fn unknown_choice(name: Str) -> CommandResult {
  refusal(2, "--only: there's no case or combination named \"{name}\"")
}

test "--only refuses the first name that the model doesn't have, even if it's unstable"
    with scenarios {
  with_tool(() => {
    expect run_command("--only service --only Live --only snow", input: overhang)
      == unknown_choice("Live")
    for name in ["", "floor", "dead "] {
      expect run_command("--only '{name}'", input: overhang) == unknown_choice(name)
    }

    for model in [overhang.replace(`["x", "y"]`, `["y"]`), overhang.replace("-5", "-1e308")] {
      expect run_command("--only snow", input: model) == unknown_choice("snow")
    }

    nameless = run_command("--only", input: overhang)
    expect nameless.exit_code == 2 and nameless.stdout.is_empty()
  })
}
