// Writes an outcome for another program to read, with every digit of each number.
import json { Json }
import ./frame/analysis { Outcome }
import ./frame/checks { SpanChecks }
import ./frame/response { Displacement, Reaction, Response }
import ./frame/sections { Section }
import ./frame/stability { Mechanism }

type Report = solved(Solved) | unstable(Unstable)

Report is Json { tag = :member("status") }

data Solved {
  cases: List<ResponseReport>,
  combinations: List<ResponseReport>,
  spans: List<SpanReport>?,
}

data Unstable { mechanisms: List<Mechanism> }

data ResponseReport {
  name: Text,
  displacements: List<Displacement>,
  reactions: List<Reaction>,
  members: List<MemberReport>,
}

data MemberReport { name: Text, sections: List<Section>, movements: List<MovementReport>? = none }
data MovementReport { at: F64, x: F64, y: F64 }

// `governing` is the `under` of one of the checks.
data SpanReport { name: Text, passes: Bool, governing: Text, checks: List<CheckReport> }

data CheckReport {
  under: Text,
  deflection: F64,
  member: Text,
  at: F64,
  allowed: F64,
  usage: F64,
  passes: Bool,
}

pub fn json_report(outcome: Outcome, divisions: Int, with_deflections: Bool) -> Text {
  report: Report = match outcome {
    :unstable(mechanisms) => :unstable(Unstable { mechanisms })
    :solved(results) => :solved(Solved {
      cases: results.cases.map(response => response_report(response, divisions, with_deflections)),
      combinations: results.combinations.map(
        response => response_report(response, divisions, with_deflections)
      ),
      spans: if results.spans.is_empty() { none } else { results.spans.map(span_report) },
    })
  }

  json.encode(report) + "\n"
}

fn response_report(response: Response, divisions: Int, with_deflections: Bool) -> ResponseReport {
  var members = response.members.map(member => {
    MemberReport { name: member.name, sections: member.sections(divisions) }
  })

  if with_deflections {
    for i, shape in response.shapes() {
      members[i].movements = shape.movements(divisions)
        .map(moved => { MovementReport { at: moved.at, x: moved.x, y: moved.y } })
    }
  }

  ResponseReport {
    name: response.name,
    displacements: response.displacements,
    reactions: response.reactions,
    members,
  }
}

fn span_report(span: SpanChecks) -> SpanReport {
  SpanReport {
    name: span.name,
    passes: span.passes(),
    governing: span.governing().under,
    checks: span.checks.map(check => CheckReport {
      under: check.under,
      deflection: check.deflection,
      member: check.member,
      at: check.at,
      allowed: check.allowed,
      usage: check.usage(),
      passes: check.passes(),
    }),
  }
}
