// Short ways for a test to analyze a model.
import ./analysis { Results, analyze }
import ./model { LoadCase, Model }
import ./response { Response }

// The results for a frame that's meant to stand.
pub fn solve(model: Model) -> Results {
  :solved(results) = analyze(model) else panic("it's unstable")
  results
}

// The response to one of the model's cases or combinations.
pub fn response_to(name: Str, model: Model) -> Response {
  results = solve(model)
  results.get(name) else panic("the model has no such name")
}

// The frame's response to just this case.
pub fn respond(frame: Model, case: LoadCase) -> Response {
  response_to(case.name, Model { ..frame, cases: [case] })
}

// The message that the model is refused with, or "nothing".
pub fn complaint(model: Model) -> Text {
  _ = analyze(model) catch e { return "{e}" }
  "nothing"
}
