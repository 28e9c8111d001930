// Random models. Their joints are on a small grid, so hinges often fall in line.
import random { Rng }
import ./model { Direction, Hinges, Joint, Member, Model, Support }

// Each joint's and member's name is its position.
pub fn position(name: Str) -> Size { Size(name.to_int() else panic("it's not a drawn name")) }

pub fn draw_frame(edit rng: Rng) -> Model {
  var model = Model { joints: [], members: [] }
  for i, spot in rng.sample(List.filled_by(16, i => i), Size(rng.between(2, 6))) {
    model.joints.push(Joint { name: "{i}", x: F64(spot % 4 - 1), y: F64(spot / 4 + 2) })
    holds = Direction.all.filter(_ => rng.chance(0.7))
    if rng.chance(0.5) and not holds.is_empty() {
      model.supports.push(Support { joint: "{i}", holds })
    }
  }

  for i in 0..rng.between(1, 2 * model.joints.size) {
    ends = rng.sample(model.joints, 2)
    model.members.push(Member {
      name: "{i}",
      start: ends[0].name,
      end: ends[1].name,
      ea: F64(rng.between(100, 5000)),
      ei: F64(rng.between(10, 500)),
      hinges: Hinges.all[rng.below(4)],
    })
  }

  model
}
