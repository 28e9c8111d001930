// Picks out the cases and combinations that `--only` names.
import ./frame/analysis { Outcome, Results }
import ./frame/model { Model }

// Returns the first of these names that's neither a case nor a combination.
pub fn first_unknown(names: [Text], model: Model) -> Text? {
  names.first_where(name => {
    not model.cases.any(case => case.name == name)
      and not model.combinations.any(combination => combination.name == name)
  })
}

// Keeps the responses and the span checks under these names, along with every check that fails, or
// everything if there are no names. It's the outcome that's narrowed and not the model, so a choice
// can't hide a mistake, or a case that makes the frame unstable.
pub fn narrowed(take outcome: Outcome, names: [Text]) -> Outcome {
  claim if names.is_empty() or old outcome is :unstable(_) { identical(result, old outcome) }

  // The chosen responses keep their order and every digit.
  claim if not names.is_empty() and old outcome is :solved(whole) {
    result is :solved(kept)
      and identical(kept.cases, whole.cases.filter(it => names.has(it.name)))
      and identical(kept.combinations, whole.combinations.filter(it => names.has(it.name)))
  }

  // Whatever is chosen, no failure is lost, and none is made up.
  claim if old outcome is :solved(whole) {
    result is :solved(kept)
      and kept.spans.all(span => span.passes()) == whole.spans.all(span => span.passes())
      and every span in whole.spans {
        span.passes() or any shown in kept.spans { shown.name == span.name and not shown.passes() }
      }
  }

  if names.is_empty() { return outcome }
  match take outcome {
    :unstable(mechanisms) => :unstable(mechanisms)
    :solved(results) => :solved(Results {
      cases: results.cases.into_filtered(response => names.has(response.name)),
      combinations: results.combinations.into_filtered(response => names.has(response.name)),
      spans: results.spans.filter_map(span => span.narrowed(names)),
    })
  }
}
