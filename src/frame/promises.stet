// The terms in which `analyze` makes its claims. Each sets responses beside the model itself.
import ./checks { SpanChecks }
import ./model { Direction, Member, Model, Span, Support }
import ./response { Response }
import ./stability { Mechanism }
import ./stated { is_held_by, settled_in_case, settled_in_combination, spins }

internal spec fn has_spinning_joint(model: Model) -> Bool {
  any joint in model.joints { spins(model, joint.name) }
}

// Whether each joint that spins has a mechanism of its own.
internal spec fn names_spinning_joints(mechanisms: [Mechanism], model: Model) -> Bool {
  every joint in model.joints {
    not spins(model, joint.name) or any mechanism in mechanisms { mechanism.is_spin_of(joint.name) }
  }
}

// Whether each joint that's held has a reaction.
internal spec fn lists_reactions(response: Response, model: Model) -> Bool {
  every joint in model.joints {
    every direction: Direction {
      not is_held_by(model.supports, joint.name, direction)
        or any reaction in response.reactions { reaction.joint == joint.name }
    }
  }
}

// Whether every reaction is zero in each direction that no support holds.
internal spec fn reacts_only_where_held(response: Response, supports: [Support]) -> Bool {
  every reaction in response.reactions {
    every direction: Direction {
      is_held_by(supports, reaction.joint, direction) or reaction.part(direction) == 0.0
    }
  }
}

// Whether each member's forces are listed, with no moment at an end that the model says is hinged.
internal spec fn has_free_hinges(response: Response, members: [Member]) -> Bool {
  response.members.size == members.size and every i, member in members {
    forces = response.members[i]
    forces.name == member.name
      and forces.hinges == member.hinges
      and (member.hinges is :neither | :end or forces.start.moment == 0.0)
      and (member.hinges is :neither | :start or forces.end.moment == 0.0)
  }
}

// Whether these respond to the model's cases in order, each with its own settlements.
internal spec fn settle_as_cases(responses: [Response], model: Model) -> Bool {
  responses.size == model.cases.size and every i, case in model.cases {
    responses[i].name == case.name
      and supports_move_by(
        responses[i],
        model,
        (joint, direction) => settled_in_case(case, joint, direction),
      )
  }
}

// The same, for its combinations.
internal spec fn settle_as_combinations(responses: [Response], model: Model) -> Bool {
  responses.size == model.combinations.size and every i, combination in model.combinations {
    responses[i].name == combination.name
      and supports_move_by(
        responses[i],
        model,
        (joint, direction) => settled_in_combination(combination, model.cases, joint, direction),
      )
  }
}

// Whether each joint is listed, and has moved by just `amount` in each direction that's held.
internal spec fn supports_move_by(
  response: Response,
  model: Model,
  amount: fn(Str, Direction) -> F64,
) -> Bool {
  response.displacements.size == model.joints.size and every i, moved in response.displacements {
    moved.joint == model.joints[i].name and every direction: Direction {
      not is_held_by(model.supports, moved.joint, direction)
        or (moved.part(direction) is some(found)
          and identical(found, amount(moved.joint, direction)))
    }
  }
}

// Whether each span is listed in order, with as many checks as it has names to check.
internal spec fn checks_each_span(found: [SpanChecks], spans: [Span]) -> Bool {
  found.size == spans.size and every i, span in spans {
    found[i].name == span.name and found[i].checks.size == span.under.size
  }
}
