// Picks out the cases and combinations that `--only` names.
import ./frame/analysis { Outcome, Results }
import ./frame/model { Model }

// Returns the first of these names that's neither a case nor a combination.
pub fn first_unknown(names: [Text], model: Model) -> Text? {
  names.first_where(name => {
    not model.cases.any(case => case.name == name)
      and not model.combinations.any(combination => combination.name == name)
  })
}

// Keeps just the responses and the span checks under these names, or everything if there are none.
// It's the outcome that's narrowed and not the model, so a choice can't hide a mistake, or a case
// that makes the frame unstable.
pub fn narrowed(take outcome: Outcome, names: [Text]) -> Outcome {
  if names.is_empty() { return outcome }
  match take outcome {
    :unstable(mechanisms) => :unstable(mechanisms)
    :solved(results) => :solved(Results {
      cases: results.cases.into_filtered(response => names.has(response.name)),
      combinations: results.combinations.into_filtered(response => names.has(response.name)),
      spans: results.spans.filter_map(span => span.narrowed(names)),
    })
  }
}
