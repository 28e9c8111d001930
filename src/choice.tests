import random
import ./frame/analysis { analyze }
import ./frame/drawn { draw_sound_model, draw_span }
import ./frame/model { Span }
import ./json_report { json_report }
import ./text_report { text_report }

// What an engineer would do without the option: delete the rest from the model and from its spans,
// and skip over the cases that had to stay for a combination's sake.
fn by_hand(take model: Model, names: [Text]) -> Outcome {
  model.combinations.retain(combination => names.has(combination.name))
  if model.combinations.is_empty() { model.cases.retain(case => names.has(case.name)) }
  for edit span in model.spans { span.under.retain(name => names.has(name)) }
  model.spans.retain(span => not span.under.is_empty())

  :solved(results) = analyze(model) else panic("it's unstable")
  :solved(Results { ..results, cases: results.cases.filter(case => names.has(case.name)) })
}

test "any choice prints what a model with just those names would" (seed: u32) {
  var rng = random.new(seed), model = draw_sound_model(edit rng)
  for i in 0..3 {
    var span = Span { ..draw_span(model, edit rng), name: "S{i}" }
    span.under.truncate(Size(rng.between(1, 3)))
    model.spans.push(span)
  }

  every_name: List<Text> = ["dead", "live", "both"]
  names = List.filled_by(Size(rng.between(1, 4)), _ => every_name[rng.below(3)])
  (found, wanted) = (narrowed(analyze(model), names), by_hand(model, names))
  expect json_report(found, 2, true) == json_report(wanted, 2, true)
  expect text_report(found, 2, true) == text_report(wanted, 2, true)
}
