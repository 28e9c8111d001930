// Short ways to write the models that the tests use.
import ./model {
  Direction, DistributedLoad, Hinges, Joint, JointLoad, LoadCase, Member, Model, PointLoad,
  Settlement, Span, Support,
}

pub const ea = 2000.0
pub const ei = 500.0

// Names the joints A, B, C and so on.
pub fn joints_at(points: [(F64, F64)]) -> List<Joint> {
  List.filled_by(points.size, i => Joint {
    name: "{Char(u8(65 + i))}",
    x: points[i].0,
    y: points[i].1,
  })
}

// The member "AB" runs from A to B.
pub fn member(name: Str, hinges: Hinges = :neither) -> Member {
  Member { name, start: name[..1], end: name[1..], ea, ei, hinges }
}

// Joints at these points, and members with stiffnesses like those of steel in kN and m.
pub fn steel_frame(points: [(F64, F64)], members: [Str], supports: [Support]) -> Model {
  Model {
    joints: joints_at(points),
    members: members.map(name => Member { ..member(name), ea: 1e6, ei: 1e4 }),
    supports,
  }
}

pub fn fixed(joint: Str) -> Support { Support { joint, holds: [:x, :y, :rotation] } }
pub fn pin(joint: Str) -> Support { Support { joint, holds: [:x, :y] } }
pub fn roller(joint: Str) -> Support { Support { joint, holds: [:y] } }

// The span "S", which is checked under the case "load".
pub fn span_over(start: Str, members: [Text], limit: F64) -> Span {
  Span { name: "S", start, members, limit, under: ["load"] }
}

// One level member, AB.
pub fn beam(length: F64, supports: [Support], hinges: Hinges = :neither) -> Model {
  Model {
    joints: joints_at([(0.0, 0.0), (length, 0.0)]),
    members: [member("AB", hinges)],
    supports,
  }
}

// Columns AB and CD, which are 3 high, under the beam BC, which is 4 long.
pub fn portal(supports: [Support], beam_hinges: Hinges = :neither) -> Model {
  Model {
    joints: joints_at([(0.0, 0.0), (0.0, 3.0), (4.0, 3.0), (4.0, 0.0)]),
    members: [member("AB"), member("BC", beam_hinges), member("CD")],
    supports,
  }
}

// Two bars with hinged ends, which meet at B and are pinned to the ground at A and C.
pub fn two_bars(a: (F64, F64), b: (F64, F64), c: (F64, F64)) -> Model {
  Model {
    joints: joints_at([a, b, c]),
    members: [member("AB", :both), member("BC", :both)],
    supports: [pin("A"), pin("C")],
  }
}

// A level beam in equal pieces, whose joints are named 0, 1, 2 and so on.
pub fn divided_beam(length: F64, pieces: Size, supports: [Support]) -> Model {
  Model {
    joints: List.filled_by(pieces + 1, i => {
      Joint { name: "{i}", x: length * F64(i) / F64(pieces), y: 0.0 }
    }),
    members: List.filled_by(pieces, i => Member {
      name: "{i}",
      start: "{i}",
      end: "{i + 1}",
      ea,
      ei,
    }),
    supports,
  }
}

// Each of these is the case "load".
pub fn on_joint(load: JointLoad) -> LoadCase { LoadCase { name: "load", joint_loads: [load] } }
pub fn at_point(load: PointLoad) -> LoadCase { LoadCase { name: "load", point_loads: [load] } }

pub fn along(load: DistributedLoad) -> LoadCase {
  LoadCase { name: "load", distributed_loads: [load] }
}

pub fn settling(joint: Str, direction: Direction, amount: F64) -> LoadCase {
  LoadCase { name: "load", settlements: [Settlement { joint, direction, amount }] }
}
