import random
import ./frame/analysis { analyze }
import ./frame/drawn { draw_sound_model, draw_span }
import ./frame/model { Span }
import ./frame/solving { solve }
import ./json_report { json_report }
import ./text_report { text_report }

// What an engineer would do without the option: delete the other names from each span that passes
// under them, and skip over the other cases and combinations.
fn by_hand(take model: Model, names: [Text]) -> Outcome {
  whole = solve(model)
  for i, span in whole.spans {
    failing = span.checks.filter(check => check.usage() > 1.0).map(check => check.under)
    model.spans[i].under.retain(name => names.has(name) or failing.has(name))
  }

  model.spans.retain(span => not span.under.is_empty())
  needed = model.spans.flat_map(span => span.under) + names
  model.combinations.retain(combination => needed.has(combination.name))
  if model.combinations.is_empty() { model.cases.retain(case => needed.has(case.name)) }

  results = solve(model)
  :solved(Results {
    cases: results.cases.filter(response => names.has(response.name)),
    combinations: results.combinations.filter(response => names.has(response.name)),
    spans: results.spans,
  })
}

test "any choice prints what a model with just those names and its failures would" (seed: u32) {
  var rng = random.new(seed), model = draw_sound_model(edit rng)
  for i in 0..3 {
    var span = Span { ..draw_span(model, edit rng), name: "S{i}" }
    span.under.truncate(Size(rng.between(1, 3)))
    model.spans.push(span)
  }

  every_name: List<Text> = ["dead", "live", "both"]
  names = List.filled_by(Size(rng.between(1, 4)), _ => every_name[rng.below(3)])
  (found, wanted) = (narrowed(analyze(model), names), by_hand(model, names))
  expect json_report(found, 2, true) == json_report(wanted, 2, true)
  expect text_report(found, 2, true) == text_report(wanted, 2, true)
}
