import random
import ./drawn { draw_frame, forgotten_support, position }
import ./model { Direction, DistributedLoad, Joint, LoadCase, Support }
import ./samples { pin, roller, steel_frame }
import ./solving { complaint, expect_near, respond }

fn refusal(joint: Str, member: Str) -> Text {
  "the support at \"{joint}\": it's on \"{member}\", but no member is joined to it"
}

test "the first support that's on a member is named, in any units and anywhere" (seed: u32) {
  var rng = random.new(seed), model = draw_frame(edit rng)

  // These joints are scattered around the limit, and half of them around a member's end.
  for _ in 0..rng.between(1, 6) {
    member = model.members[rng.below(model.members.size)]
    (a, b) = (model.joints[position(member.start)], model.joints[position(member.end)])
    along = (2.0 * rng.float() - 0.5).clamp(0.0, 1.0) + 0.003 * (rng.float() - 0.5)
    across = 0.004 * (rng.float() - 0.5)
    name = "{model.joints.size}"
    model.joints.push(Joint {
      name,
      x: a.x + along * (b.x - a.x) - across * (b.y - a.y),
      y: a.y + along * (b.y - a.y) + across * (b.x - a.x),
    })

    holds = Direction.all.filter(_ => rng.chance(0.5))
    if not holds.is_empty() { model.supports.push(Support { joint: name, holds }) }
  }

  rng.shuffle(edit model.supports)
  (unit, far) = (10.0.pow(F64(rng.between(-9, 9))), 10.0.pow(7.0 * rng.float()))
  for edit joint in model.joints {
    joint = Joint { ..joint, x: (joint.x + far) * unit, y: (joint.y - far) * unit }
  }

  expect complaint(model)
    == (forgotten_support(model).map(((joint, member)) => refusal(joint, member)) else "nothing")
}

test "a support at just a thousandth of the length is on the member, whatever rounding does" {
  (x, y) = each((6.0, 0.012), (6.0, -0.012), (-0.012, 0.0), (12.012, 0.0))
  far = each(0.0, 0.7, 5412345.1)
  points = [(far, far), (far + x, far + y), (far + 12.0, far)]
  expect complaint(steel_frame(points, ["AC"], [pin("B")])) == refusal("B", "AC")
}

test "a prop takes nothing if it's clear of the beam, and its share once it's joined" {
  (prop, members, shares): ((F64, F64), List<Str>, List<F64>) = each(
    ((6.0, 0.02), ["AC"], [24.0, 0.0, 24.0]),
    ((13.0, 0.0), ["AC"], [24.0, 0.0, 24.0]),
    ((6.0, 0.0), ["AB", "BC"], [9.0, 30.0, 9.0]),
  )

  frame = steel_frame([(0.0, 0.0), prop, (12.0, 0.0)], members, [pin("A"), pin("B"), roller("C")])
  distributed_loads = members.map(name => DistributedLoad { member: name, wy: -4.0 })
  response = respond(frame, LoadCase { name: "load", distributed_loads })
  expect_near(response.reactions.map(reaction => reaction.fy), shares)
  if response.member("AB") is some(bay) { expect_near([bay.end.moment], [-18.0]) }
}
