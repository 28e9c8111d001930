// The library's entry: `analyze` takes a model and returns what the frame does.
part proofs/analysis

import ./chain { chains_of }
import ./checks { SpanChecks }
import ./loading { Loading }
import ./mistakes { Mistake, add_name, checking, finite }
import ./model { Combination, LoadCase, Model }
import ./promises {
  checks_each_span, has_free_hinges, has_spinning_joint, lists_reactions, names_spinning_joints,
  reacts_only_where_held, settle_as_cases, settle_as_combinations,
}
import ./response { Response }
import ./solver { Solver }
import ./stability { Mechanism, find_mechanisms, is_spun, spinning_joints }
import ./stated {
  moment_on, moment_sizes_on, names_only_cases, settles_only_supports, settled_by_factors,
  settled_in_case, settled_in_combination, spins,
}
import ./structure { Structure }
import ./unknowns { Unknowns }

// An unstable frame has no numbers to read by mistake.
pub type Outcome = solved(Results) | unstable(List<Mechanism>)

// The lists are in the model's order.
pub data Results {
  cases: List<Response>,
  combinations: List<Response>,
  spans: List<SpanChecks> = [],
}

// Returns the response to the case or combination that has this name.
pub fn Results.get(self, name: Str) -> read Response? {
  @cases.first_where(response => response.name == name)
    else @combinations.first_where(response => response.name == name)
}

// Fails with a `mistakes.InvalidModel`, or with a `response.Inaccurate`.
pub fn analyze(model: Model) -> Outcome {
  // Numbers are given only if no mechanism was found, and a frame that's refused is told why.
  claim if succeeds and result is :solved(_) { find_mechanisms returned [] }
  claim if succeeds and result is :unstable(found) { not found.is_empty() }

  // A fully hinged joint makes a frame unstable just when a case spins it, and then it's named.
  claim if succeeds and result is :solved(_) { not has_spinning_joint(model) }
  claim if succeeds and result is :unstable(found) { names_spinning_joints(found, model) }
  claim if succeeds and result is :unstable(_) {
    has_spinning_joint(model) or not find_mechanisms returned []
  }

  claim if succeeds and result is :solved(results) {
    every response in results.cases + results.combinations {
      lists_reactions(response, model)
        and reacts_only_where_held(response, model.supports)
        and has_free_hinges(response, model.members)
    }
  }

  // A support moves by just what its settlements add up to, and so by nothing if it has none.
  claim if succeeds and result is :solved(results) {
    settle_as_cases(results.cases, model) and settle_as_combinations(results.combinations, model)
  }

  // No settlement or factor is dropped for having nothing to act on.
  claim if succeeds {
    every case in model.cases { settles_only_supports(case, model.supports) }
  }

  claim if succeeds {
    every combination in model.combinations { names_only_cases(combination, model.cases) }
  }

  // No span goes unchecked.
  claim if succeeds and result is :solved(results) { checks_each_span(results.spans, model.spans) }

  structure = Structure(model)
  loadings = loadings_of(model, structure)
  chains = chains_of(model.spans, structure, loadings)
  case_count = model.cases.size

  proof same_joints_spin(loadings[..case_count], structure, model)
  unknowns = Unknowns(structure)
  mechanisms =
    find_mechanisms(structure, unknowns) + spinning_joints(structure, loadings[..case_count])
  if not mechanisms.is_empty() { return :unstable(mechanisms) }

  var solved = responses(Solver(structure, unknowns), structure, loadings)
  spans = chains.map(chain => SpanChecks(chain, structure, solved))
  combinations = solved.split_off(case_count)

  :solved(Results { cases: solved, combinations, spans })
}

// A loading for each case, and then one for each combination. No two have the same name.
fn loadings_of(model: Model, structure: Structure) -> List<Loading> {
  claim if succeeds { result.size == model.cases.size + model.combinations.size }
  claim if succeeds {
    every i, case in model.cases { is_case(result[i], case, structure) }
  }

  claim if succeeds {
    every i, combination in model.combinations {
      is_combination(result[model.cases.size + i], combination, model.cases, structure)
    }
  }

  claim if succeeds {
    every case in model.cases {
      every it in case.settlements { structure.holds(it.joint, it.direction) }
    }
  }

  claim if succeeds {
    every combination in model.combinations { names_only_cases(combination, model.cases) }
  }

  var names = Map<Text, Size>()
  var loadings = model.cases.map(case => checking("case", case.name, () => {
    add_name(edit names, case.name)
    case_loading(case, structure)
  }))

  loadings.append(
    model.combinations.map(combination => checking("combination", combination.name, () => {
      add_name(edit names, combination.name)
      combined_loading(combination, model.cases, structure)
    }))
  )

  loadings
}

fn case_loading(case: LoadCase, structure: Structure) -> Loading {
  claim if succeeds { is_case(result, case, structure) }
  claim if succeeds {
    every it in case.settlements { structure.holds(it.joint, it.direction) }
  }

  var loading = Loading(case.name, structure)
  loading.add_case(structure, case, 1.0)
  loading
}

// A combination is solved from its own loads, and not by adding its cases' results. That way it
// gets its own check of balance, and its own peaks within members.
fn combined_loading(combination: Combination, cases: [LoadCase], structure: Structure) -> Loading {
  claim if succeeds { is_combination(result, combination, cases, structure) }
  claim if succeeds { names_only_cases(combination, cases) }

  var loading = Loading(combination.name, structure)
  spec factors = combination.factors.entry_list()
  for name, factor in combination.factors {
    invariant loading.settles_by(
      structure,
      (joint, direction) => settled_by_factors(
        factors[..factors.size - _rest.size()],
        cases,
        joint,
        direction,
      ),
    )

    case = cases.first_where(case => case.name == name) else fail Mistake.unknown_case(name)
    loading.add_case(structure, case, finite(factor, "a factor"))
  }

  loading
}

fn responses(solver: Solver, structure: Structure, loadings: [Loading]) -> List<Response> {
  proved require every at in solver.unknowns.freedoms { structure.is_held.get(at) == false }
  proved require every loading in loadings { loading.settlements.size == structure.is_held.size }
  claim if succeeds { follow(result, loadings, structure) }
  claim if succeeds {
    every response in result { response.fits(structure) }
  }

  loadings.map(loading => Response(solver, structure, loading, solver.solve(structure, loading)))
}
