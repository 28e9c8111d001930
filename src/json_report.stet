// Writes an outcome for another program to read, with every digit of each number.
import json { Json }
import ./frame/analysis { Outcome }
import ./frame/response { Displacement, Reaction, Response }
import ./frame/sections { Section }
import ./frame/stability { Mechanism }

type Report = solved(Solved) | unstable(Unstable)

Report is Json { tag = :member("status") }

data Solved { cases: List<ResponseReport>, combinations: List<ResponseReport> }
data Unstable { mechanisms: List<Mechanism> }

data ResponseReport {
  name: Text,
  displacements: List<Displacement>,
  reactions: List<Reaction>,
  members: List<MemberReport>,
}

data MemberReport { name: Text, sections: List<Section>, movements: List<MovementReport>? = none }
data MovementReport { at: F64, x: F64, y: F64 }

pub fn json_report(outcome: Outcome, divisions: Int, with_deflections: Bool) -> Text {
  report: Report = match outcome {
    :unstable(mechanisms) => :unstable(Unstable { mechanisms })
    :solved(results) => :solved(Solved {
      cases: results.cases.map(response => response_report(response, divisions, with_deflections)),
      combinations: results.combinations.map(
        response => response_report(response, divisions, with_deflections)
      ),
    })
  }

  json.encode(report) + "\n"
}

fn response_report(response: Response, divisions: Int, with_deflections: Bool) -> ResponseReport {
  var members = response.members.map(member => {
    MemberReport { name: member.name, sections: member.sections(divisions) }
  })

  if with_deflections {
    for i, shape in response.shapes() {
      members[i].movements = shape.movements(divisions)
        .map(moved => { MovementReport { at: moved.at, x: moved.x, y: moved.y } })
    }
  }

  ResponseReport {
    name: response.name,
    displacements: response.displacements,
    reactions: response.reactions,
    members,
  }
}
