// Short ways for a test to analyze a model, and to read the answer.
import ./analysis { Results, analyze }
import ./model { LoadCase, Model }
import ./response { Response }

// The results for a frame that's meant to stand.
pub fn solve(model: Model) -> Results {
  :solved(results) = analyze(model) else panic("it's unstable")
  results
}

// The response to one of the model's cases or combinations.
pub fn response_to(name: Str, model: Model) -> Response {
  results = solve(model)
  results.get(name) else panic("the model has no such name")
}

// The frame's response to just this case.
pub fn respond(frame: Model, case: LoadCase) -> Response {
  response_to(case.name, Model { ..frame, cases: [case] })
}

// The message that the model is refused with, or "nothing".
pub fn complaint(model: Model) -> Text {
  _ = analyze(model) catch e { return "{e}" }
  "nothing"
}

// A joint's x and y, and its rotation if it has one.
pub fn movement_of(response: Response, joint: Str) -> List<F64> {
  found = response.displacement(joint) else panic("no such joint")
  if found.rotation is some(rotation) { [found.x, found.y, rotation] } else { [found.x, found.y] }
}

// A support's fx, fy and moment.
pub fn reaction_at(response: Response, joint: Str) -> List<F64> {
  found = response.reaction(joint) else panic("no such support")
  [found.fx, found.fy, found.moment]
}

pub fn expect_near(found: [F64], wanted: [F64]) {
  expect found.size == wanted.size
  for i, value in wanted {
    expect (found[i] - value).abs() <= 1e-10 * value.abs() + 1e-13
  }
}
