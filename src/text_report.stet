// Writes an outcome for a person to read.
import printf
import unicode
import ./frame/analysis { Outcome }
import ./frame/checks { SpanChecks }
import ./frame/model { Direction }
import ./frame/response { Response }
import ./frame/stability { Mechanism }

pub fn text_report(outcome: Outcome, divisions: Int, with_deflections: Bool = false) -> Text {
  match outcome {
    :unstable(mechanisms) => explanation(mechanisms)
    :solved(results) => {
      parts = results.cases.map(
        response => response_text("Case", response, divisions, with_deflections)
      )
        + results.combinations.map(
          response => response_text("Combination", response, divisions, with_deflections)
        )
      if parts.is_empty() {
        "The frame is stable, and has no load cases.\n"
      } else {
        parts.join("\n") + span_checks(results.spans)
      }
    }
  }
}

fn explanation(mechanisms: [Mechanism]) -> Text {
  ways = mechanisms.size.with_noun("way", "independent ways")
  var text = "The frame is unstable, so there are no results. It can move freely in {ways}.\n"
  for i, mechanism in mechanisms {
    restraint = mechanism.restraint
    text += "\nMechanism {i + 1}, which holding {printable(restraint.joint)} "
    text += "in {restraint.direction.name} would stop:\n"
    for movements in mechanism.movements.chunks_by(movement => movement.joint) {
      words = movements.map(movement => motion_words(movement.direction, movement.is_positive))
      text += "  {printable(movements[0].joint)} {words.join(", ")}\n"
    }
  }

  text
}

table motion_words(direction: Direction, is_positive: Bool) -> Str {
  :x        | true  => "moves right (x)"
  :x        | false => "moves left (x)"
  :y        | true  => "moves up (y)"
  :y        | false => "moves down (y)"
  :rotation | true  => "turns counterclockwise"
  :rotation | false => "turns clockwise"
}

fn response_text(kind: Str, response: Response, divisions: Int, with_deflections: Bool) -> Text {
  movements = List.filled_by(response.displacements.size, i => {
    (moved, noise) = (response.displacements[i], response.noise.displacements[i])
    row([
      moved.joint,
      number(moved.x, noise.x),
      number(moved.y, noise.y),
      moved.rotation.map(rotation => number(rotation, noise.rotation)) else "hinged",
    ])
  })

  reactions = List.filled_by(response.reactions.size, i => {
    (reaction, noise) = (response.reactions[i], response.noise.reactions[i])
    row([
      reaction.joint,
      number(reaction.fx, noise.fx),
      number(reaction.fy, noise.fy),
      number(reaction.moment, noise.moment),
    ])
  })

  var forces = List<List<Text>>()
  for i, member in response.members {
    noise = response.noise.members[i]
    for section in member.sections(divisions) {
      forces.push(row([
        member.name,
        number(section.at, 0.0),
        number(section.axial, noise.axial),
        number(section.shear, noise.shear),
        number(section.moment, noise.moment),
      ]))
    }
  }

  "== {kind} {printable(response.name)} ==\n"
    + titled_table("Joint movements", ["joint", "x", "y", "rotation"], movements)
    + titled_table("Reactions", ["joint", "fx", "fy", "moment"], reactions)
    + titled_table("Member forces", ["member", "at", "axial", "shear", "moment"], forces)
    + if with_deflections { member_movements(response, divisions) } else { "" }
}

fn member_movements(response: Response, divisions: Int) -> Text {
  var rows = response.shapes().flat_map(shape => shape.movements(divisions).map(moved => row([
    shape.name(),
    number(moved.at, 0.0),
    number(moved.x, moved.x_noise),
    number(moved.y, moved.y_noise),
  ])))

  rows.dedup()  // Six digits may not tell a peak from the division beside it.
  titled_table("Member movements", ["member", "at", "x", "y"], rows)
}

fn span_checks(spans: [SpanChecks]) -> Text {
  if spans.is_empty() { return "" }
  rows = spans.map(span => {
    check = span.governing()
    row([
      span.name,
      check.under,
      if check.may_be_rounding { "0" } else { number(check.deflection, 0.0) },
      check.member,
      number(check.at, 0.0),
      number(check.allowed, 0.0),
      if check.may_be_rounding { "0" } else { number(check.usage(), 0.0) },
      if span.passes() { "ok" } else { "FAILS" },
    ])
  })

  headings = row(["span", "under", "deflection", "member", "at", "allowed", "usage", "result"])
  titled_table("Span checks", headings, rows)
}

fn row(cells: [Text]) -> List<Text> { cells }

fn titled_table(title: Str, headings: [Text], rows: [List<Text>]) -> Text {
  "\n{title}\n" + unicode.format_table([row(headings)] + rows, [
    :left,
    :right,
    :right,
    :right,
    :right,
    :right,
    :right,
    :right,
  ])
}

fn number(value: F64, noise: F64) -> Text {
  if value.abs() <= noise { "0" } else { printf.format_double(value, 'g', 6) }
}

fn printable(name: Str) -> Text { printf.replace_control_chars(name) }
