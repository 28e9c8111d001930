// Cuts a short piece from a member of a random frame, which leaves the frame as sound as it was.
import random
import ./analysis { analyze }
import ./drawn { draw_sound_frame, position }
import ./mistakes { InvalidModel }
import ./model { Joint, Member, Model }

// Splits a member at this share of its length. The piece at its start is the model's last member.
fn Model.cut(edit self, index: Int, share: F64) {
  whole = @members[index]
  (a, b) = (@joints[position(whole.start)], @joints[position(whole.end)])
  joint = "{@joints.size}"
  @joints.push(Joint { name: joint, x: a.x + share * (b.x - a.x), y: a.y + share * (b.y - a.y) })
  @members[index].start = joint
  @members[index].hinges = if whole.hinges.at_end { :end } else { :neither }
  @members.push(Member {
    ..whole,
    name: "piece",
    end: joint,
    hinges: if whole.hinges.at_start { :start } else { :neither },
  })
}

fn Model.ends(self, member: Member) -> List<Joint> {
  [@joints[position(member.start)], @joints[position(member.end)]]
}

// Whether the ends of any two members are over a million of this length apart, in x or in y.
fn Model.dwarfs(self, length: F64) -> Bool {
  ends = @members.flat_map(member => @ends(member))
  ends.any(a => ends.any(b => max(a.x - b.x, a.y - b.y) > 1e6 * length))
}

test "a piece of any length is named if it's a sliver, and otherwise the frame stands" (seed: u32) {
  var rng = random.new(seed), model = draw_sound_frame(edit rng)
  unit = 10.0.pow(F64(rng.between(-9, 9)))
  for edit joint in model.joints {
    joint = Joint { ..joint, x: joint.x * unit, y: joint.y * unit }
  }

  // Half of the pieces are near the limit.
  digits = if rng.chance(0.5) { 1.0 + 13.0 * rng.float() } else { 5.0 + 2.0 * rng.float() }
  model.cut(rng.below(model.members.size), 10.0.pow(-digits))
  [a, b] = model.ends(model.members[model.members.size - 1]) else panic("it has two ends")
  if model.dwarfs((b.x - a.x).hypot(b.y - a.y)) {
    expect analyze(model) fails InvalidModel { place: `member "piece"`, .. }
  } else {
    expect analyze(model) is :solved(_)
  }
}
