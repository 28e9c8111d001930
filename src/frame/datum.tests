// Frames with a datum, which is a pinned joint that touches nothing.
import random { Rng }
import ./analysis { analyze }
import ./drawn { draw_frame, draw_sound_model, draw_span }
import ./model { Joint, JointLoad, Model }
import ./response { Reaction }
import ./samples { divided_beam, pin, roller, settling }
import ./solving { expect_near, movement_of, respond, solve }

test "a beam in 30 pieces follows a settlement, far from a pinned datum" {
  var frame = divided_beam(6.0, 30, [pin("0"), roller("30"), pin("O")])
  for edit joint in frame.joints { joint.x += 5412345.0 }
  for edit piece in frame.members { (piece.ea, piece.ei) = (1e6, 1e4) }
  frame.joints.insert(each(31, 0), Joint { name: "O", x: 0.0, y: 0.0 })
  response = respond(frame, settling("30", :y, -0.01))
  for i in 0..=30 {
    expect_near(movement_of(response, "{i}")[2..], [-0.01 / 6.0])
  }
}

// The datum may be anywhere in the list, and anything from just outside the frame to 1e300 away.
fn with_datum(take model: Model, edit rng: Rng) -> Model {
  (distance, angle) = (10.0.pow(300.0.pow(rng.float())), 7.0 * rng.float())
  datum = Joint { name: "O", x: distance * angle.cos(), y: distance * angle.sin() }
  model.joints.insert(rng.between(0, model.joints.size), datum)
  model.supports.push(pin("O"))
  model
}

fn without<T: Copy>(items: [T], at: Size) -> List<T> { items[..at] + items[at + 1..] }

test "an unloaded datum changes no digit of the rest, nor what's shown as 0" (seed: u32) {
  var rng = random.new(seed), model = draw_sound_model(edit rng)
  model.spans = [draw_span(model, edit rng)]
  (plain, marked) = (solve(model), solve(with_datum(model, edit rng)))
  expect marked.spans[0].checks == plain.spans[0].checks
  for wanted in plain.cases + plain.combinations {
    found = marked.get(wanted.name) else panic("it's missing")
    joint = found.displacements.find_where(it => it.joint == "O") else panic("it's listed")
    support = found.reactions.find_where(it => it.joint == "O") else panic("it's supported")
    expect without(found.displacements, joint) == wanted.displacements
    expect without(found.reactions, support) == wanted.reactions
    expect found.members == wanted.members
    expect found.shapes().map(it => it.movements(3)) == wanted.shapes().map(it => it.movements(3))
    expect without(found.noise.displacements, joint) == wanted.noise.displacements
    expect without(found.noise.reactions, support) == wanted.noise.reactions
    expect found.noise.members == wanted.noise.members
  }
}

test "a datum changes none of an unstable frame's mechanisms" (seed: u32) {
  var rng = random.new(seed)
  model = draw_frame(edit rng)
  :unstable(wanted) = analyze(model) else return
  expect analyze(with_datum(model, edit rng)) is :unstable(found) and found == wanted
}

test "a load on a datum goes straight into its support, however far off that is" (seed: u32) {
  var rng = random.new(seed), model = draw_sound_model(edit rng)
  model = with_datum(model, edit rng)
  (fx, fy) = (rng.float(), rng.float())
  model.cases[0].joint_loads.push(JointLoad { joint: "O", fx, fy })
  expect solve(model).cases[0].reaction("O")
    == Reaction { joint: "O", fx: -fx, fy: -fy, moment: 0.0 }
}
