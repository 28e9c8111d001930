// The library's entry: `analyze` takes a model and returns what the frame does.
import ./loading { Loading }
import ./mistakes { add_name, checking }
import ./model { Model }
import ./response { Response }
import ./solver { Solver }
import ./stability { Mechanism, find_mechanisms, spinning_joints }
import ./structure { Structure }
import ./unknowns { Unknowns }

// An unstable frame has no numbers to read by mistake.
pub type Outcome = solved(Results) | unstable(List<Mechanism>)

// In the model's order.
pub data Results { cases: List<Response> }

// Returns the response to the case that has this name.
pub fn Results.get(self, name: Str) -> read Response? {
  @cases.first_where(response => response.name == name)
}

// Fails with a `mistakes.InvalidModel`, or with a `response.Inaccurate`.
pub fn analyze(model: Model) -> Outcome {
  structure = Structure(model)
  cases = case_loadings(model, structure)
  unknowns = Unknowns(structure)
  mechanisms = find_mechanisms(structure, unknowns) + spinning_joints(structure, cases)
  if not mechanisms.is_empty() { return :unstable(mechanisms) }

  solver = Solver(structure, unknowns)
  :solved(Results {
    cases: cases.map(loading => Response(structure, loading, solver.solve(structure, loading))),
  })
}

fn case_loadings(model: Model, structure: Structure) -> List<Loading> {
  var names = Map<Text, Size>()
  model.cases.map(case => checking("case", case.name, () => {
    add_name(edit names, case.name)
    var loading = Loading(case.name, structure)
    loading.add_case(structure, case)
    loading
  }))
}
