// Random models. Their joints are on a small grid, so hinges often fall in line.
import random { Rng }
import ./analysis { analyze }
import ./model {
  Axes, Combination, Direction, DistributedLoad, Hinges, Joint, JointLoad, LoadCase, Member, Model,
  PointLoad, Settlement, Span, Support,
}

// Each joint's and member's name is its position.
pub fn position(name: Str) -> Size { Size(name.to_int() else panic("it's not a drawn name")) }

// A frame that has no mistake, but may be unstable.
pub fn draw_frame(edit rng: Rng) -> Model {
  var model = Model { joints: [], members: [] }
  for i, spot in rng.sample(List.filled_by(16, i => i), Size(rng.between(2, 6))) {
    model.joints.push(Joint { name: "{i}", x: F64(spot % 4 - 1), y: F64(spot / 4 + 2) })
    holds = Direction.all.filter(_ => rng.chance(0.7))
    if rng.chance(0.5) and not holds.is_empty() {
      model.supports.push(Support { joint: "{i}", holds })
    }
  }

  for i in 0..rng.between(1, 2 * model.joints.size) {
    ends = rng.sample(model.joints, 2)
    model.members.push(Member {
      name: "{i}",
      start: ends[0].name,
      end: ends[1].name,
      ea: F64(rng.between(100, 5000)),
      ei: F64(rng.between(10, 500)),
      hinges: Hinges.all[rng.below(4)],
    })
  }

  clear_supports(edit model)
  model
}

// Moves each support that would be refused as not joined out of the members' way.
pub fn clear_supports(edit model: Model) {
  while forgotten_support(model) is some((joint, _)) { model.joints[position(joint)].y += 4.0 }
}

fn joint_named(model: Model, name: Str) -> Joint {
  model.joints.first_where(joint => joint.name == name) else panic("there's no such joint")
}

// The first supported joint that's on a member though none reaches it, and its first such member.
// This tries every pair, and shares nothing with the library.
pub fn forgotten_support(model: Model) -> (Text, Text)? {
  for joint in model.joints {
    if not model.supports.any(support => support.joint == joint.name) { continue }
    if model.members.any(it => it.start == joint.name or it.end == joint.name) { continue }
    for member in model.members {
      (a, b) = (joint_named(model, member.start), joint_named(model, member.end))
      (run, rise, x, y) = (b.x - a.x, b.y - a.y, joint.x - a.x, joint.y - a.y)
      share = ((x * run + y * rise) / (run * run + rise * rise)).clamp(0.0, 1.0)
      if 1000.0 * (x - share * run).hypot(y - share * rise) <= run.hypot(rise) {
        return (joint.name, member.name)
      }
    }
  }

  none
}

// A case with every kind of load. A joint gets a moment only if a member there isn't hinged.
pub fn draw_case(name: Str, frame: Model, edit rng: Rng) -> LoadCase {
  var case = LoadCase { name }
  for member in frame.members {
    (a, b) = (frame.joints[position(member.start)], frame.joints[position(member.end)])
    quarter = (b.x - a.x).hypot(b.y - a.y) / 4.0
    case.joint_loads.push(JointLoad {
      joint: member.start,
      fx: amount(edit rng),
      fy: amount(edit rng),
      moment: if member.hinges.at_start { 0.0 } else { amount(edit rng) },
    })

    case.point_loads.push(PointLoad {
      member: member.name,
      at: quarter * F64(rng.between(0, 4)),
      fx: amount(edit rng),
      fy: amount(edit rng),
      moment: amount(edit rng),
      axes: Axes.all[rng.below(2)],
    })

    from = rng.between(0, 3)
    case.distributed_loads.push(DistributedLoad {
      member: member.name,
      wx: amount(edit rng),
      wy: amount(edit rng),
      wx_end: if rng.chance(0.5) { amount(edit rng) } else { none },
      wy_end: if rng.chance(0.5) { amount(edit rng) } else { none },
      from: quarter * F64(from),
      to: if rng.chance(0.7) { quarter * F64(rng.between(from + 1, 4)) } else { none },
      axes: Axes.all[rng.below(2)],
    })
  }

  for support in frame.supports {
    for direction in support.holds {
      sinking = amount(edit rng) / 100.0
      case.settlements.push(Settlement { joint: support.joint, direction, amount: sinking })
    }
  }

  case
}

// Draws models until one of them stands.
pub fn first_that_stands(draw: fn() -> Model) -> Model {
  loop {
    model = draw()
    if analyze(model) is :solved(_) { return model }
  }
}

// A frame that stands, and has no loads.
pub fn draw_sound_frame(edit rng: Rng) -> Model { first_that_stands(() => draw_frame(edit rng)) }

// A frame that stands, with the cases "dead" and "live", and the combination "both".
pub fn draw_sound_model(edit rng: Rng) -> Model {
  var model = draw_sound_frame(edit rng)
  model.cases = [draw_case("dead", model, edit rng), draw_case("live", model, edit rng)]
  factors: Map<Text, F64> = Map.of_pairs([("dead", 1.2), ("live", -1.6)])
  model.combinations = [Combination { name: "both", factors }]
  model
}

// A span that wanders over a sound model's members, and is checked under all its names.
pub fn draw_span(model: Model, edit rng: Rng) -> Span {
  first = model.members[rng.below(model.members.size)]
  var joints: List<Text> = [if rng.chance(0.5) { first.start } else { first.end }]
  var members = List<Text>()
  for i in 0..rng.between(1, 5) {
    onward = model.members.filter(member => {
      (member.start == joints[i] and not joints.has(member.end))
        or (member.end == joints[i] and not joints.has(member.start))
    })

    next = rng.choice(onward) else break
    members.push(next.name)
    joints.push(if next.start == joints[i] { next.end } else { next.start })
  }

  var under: List<Text> = ["dead", "live", "both"]
  rng.shuffle(edit under)
  Span { name: "S", start: joints[0], members, limit: 100.0, under, cantilever: rng.chance(0.4) }
}

fn amount(edit rng: Rng) -> F64 {
  if rng.chance(0.4) { 0.0 } else { 20.0 * rng.float() - 10.0 }
}
