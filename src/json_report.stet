// Writes an outcome for another program to read, with every digit of each number.
import json { Json }
import ./frame/analysis { Outcome }
import ./frame/response { Displacement, Reaction, Response }
import ./frame/sections { Section }
import ./frame/stability { Mechanism }

type Report = solved(Solved) | unstable(Unstable)

Report is Json { tag = :member("status") }

data Solved { cases: List<ResponseReport>, combinations: List<ResponseReport> }
data Unstable { mechanisms: List<Mechanism> }

data ResponseReport {
  name: Text,
  displacements: List<Displacement>,
  reactions: List<Reaction>,
  members: List<MemberReport>,
}

data MemberReport { name: Text, sections: List<Section> }

pub fn json_report(outcome: Outcome, divisions: Int) -> Text {
  report: Report = match outcome {
    :unstable(mechanisms) => :unstable(Unstable { mechanisms })
    :solved(results) => :solved(Solved {
      cases: results.cases.map(response => response_report(response, divisions)),
      combinations: results.combinations.map(response => response_report(response, divisions)),
    })
  }

  json.encode(report) + "\n"
}

fn response_report(response: Response, divisions: Int) -> ResponseReport {
  ResponseReport {
    name: response.name,
    displacements: response.displacements,
    reactions: response.reactions,
    members: response.members.map(member => {
      MemberReport { name: member.name, sections: member.sections(divisions) }
    }),
  }
}
