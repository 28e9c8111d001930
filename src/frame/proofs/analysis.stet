// Turns what's known of a structure and its loadings into what `analyze` claims of the model.
part of analysis

// Whether the response is to this loading, and each held direction is where that settles it.
spec fn follows(response: Response, loading: Loading, structure: Structure) -> Bool {
  response.name == loading.name
    and loading.settlements.size == structure.is_held.size
    and response.holds_supports_at(structure, at => loading.settlements[at])
}

spec fn follow(responses: [Response], loadings: [Loading], structure: Structure) -> Bool {
  responses.size == loadings.size
    and every i, response in responses { follows(response, loadings[i], structure) }
}

proof fn same_joints_spin(loadings: [Loading], structure: Structure, model: Model) {
  require identical(structure.joints, model.joints), structure.has_supports(model.supports)
  require structure.has_members(model.members), loadings.size == model.cases.size
  require every i, case in model.cases { is_case(loadings[i], case, structure) }
  claim every at, joint in model.joints {
    is_spun(structure, loadings, at) == spins(model, joint.name)
  }
}

spec fn is_case(loading: Loading, case: LoadCase, structure: Structure) -> Bool {
  loading.name == case.name
    and loading.on_joints.size == structure.joints.size
    and loading.load_sizes.size == structure.joints.size
    and (every at, joint in structure.joints {
      loads = case.joint_loads
      identical(loading.on_joints[at].moment, moment_on(0.0, loads, 1.0, joint.name))
        and identical(loading.load_sizes[at].moment, moment_sizes_on(0.0, loads, 1.0, joint.name))
    })
    and loading.settles_by(structure, (joint, direction) => settled_in_case(case, joint, direction))
}

spec fn is_combination(
  loading: Loading,
  combination: Combination,
  cases: [LoadCase],
  structure: Structure,
) -> Bool {
  loading.name == combination.name
    and loading.settles_by(
      structure,
      (joint, direction) => settled_in_combination(combination, cases, joint, direction),
    )
}
