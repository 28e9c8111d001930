// The library's entry: `analyze` takes a model and returns what the frame does.
import ./loading { Loading }
import ./mistakes { Mistake, add_name, checking, finite }
import ./model { Combination, Direction, LoadCase, Member, Model, Support }
import ./response { Response }
import ./solver { Solver }
import ./stability { Mechanism, find_mechanisms, spinning_joints }
import ./stated { is_held_by }
import ./structure { Structure }
import ./unknowns { Unknowns }

// An unstable frame has no numbers to read by mistake.
pub type Outcome = solved(Results) | unstable(List<Mechanism>)

// Both lists are in the model's order.
pub data Results { cases: List<Response>, combinations: List<Response> }

// Returns the response to the case or combination that has this name.
pub fn Results.get(self, name: Str) -> read Response? {
  @cases.first_where(response => response.name == name)
    else @combinations.first_where(response => response.name == name)
}

// Whether each joint that's held has a reaction.
spec fn lists_reactions(response: Response, model: Model) -> Bool {
  every joint in model.joints {
    every direction: Direction {
      not is_held_by(model.supports, joint.name, direction)
        or any reaction in response.reactions { reaction.joint == joint.name }
    }
  }
}

// Whether every reaction is zero in each direction that no support holds.
spec fn reacts_only_where_held(response: Response, supports: [Support]) -> Bool {
  every reaction in response.reactions {
    every direction: Direction {
      is_held_by(supports, reaction.joint, direction) or reaction.part(direction) == 0.0
    }
  }
}

// Whether each member's forces are listed, with no moment at an end that the model says is hinged.
spec fn has_free_hinges(response: Response, members: [Member]) -> Bool {
  response.members.size == members.size and every i, member in members {
    forces = response.members[i]
    forces.name == member.name
      and forces.hinges == member.hinges
      and (member.hinges is :neither | :end or forces.start.moment == 0.0)
      and (member.hinges is :neither | :start or forces.end.moment == 0.0)
  }
}

// Fails with a `mistakes.InvalidModel`, or with a `response.Inaccurate`.
pub fn analyze(model: Model) -> Outcome {
  // Numbers are given only if no mechanism was found, and a frame that's refused is told why.
  claim if succeeds and result is :solved(_) { find_mechanisms returned [] }
  claim if succeeds and result is :unstable(found) { not found.is_empty() }

  claim if succeeds and result is :solved(results) {
    every response in results.cases + results.combinations {
      lists_reactions(response, model)
        and reacts_only_where_held(response, model.supports)
        and has_free_hinges(response, model.members)
    }
  }

  structure = Structure(model)
  var names = Map<Text, Size>()
  cases = model.cases.map(case => checking("case", case.name, () => {
    add_name(edit names, case.name)
    case_loading(case, structure)
  }))

  combinations = model.combinations.map(
    combination => checking("combination", combination.name, () => {
      add_name(edit names, combination.name)
      combined_loading(combination, model.cases, structure)
    })
  )

  unknowns = Unknowns(structure)
  mechanisms = find_mechanisms(structure, unknowns) + spinning_joints(structure, cases)
  if not mechanisms.is_empty() { return :unstable(mechanisms) }

  solver = Solver(structure, unknowns)
  :solved(Results {
    cases: responses(solver, structure, cases),
    combinations: responses(solver, structure, combinations),
  })
}

fn case_loading(case: LoadCase, structure: Structure) -> Loading {
  var loading = Loading(case.name, structure)
  loading.add_case(structure, case, 1.0)
  loading
}

// A combination is solved from its own loads, and not by adding its cases' results. That way it
// gets its own check of balance, and its own peaks within members.
fn combined_loading(combination: Combination, cases: [LoadCase], structure: Structure) -> Loading {
  var loading = Loading(combination.name, structure)
  for name, factor in combination.factors {
    case = cases.first_where(case => case.name == name) else fail Mistake.unknown_case(name)
    loading.add_case(structure, case, finite(factor, "a factor"))
  }

  loading
}

fn responses(solver: Solver, structure: Structure, loadings: [Loading]) -> List<Response> {
  loadings.map(loading => Response(structure, loading, solver.solve(structure, loading)))
}
