// Short ways to write the models that the tests use.
import ./model { Hinges, Joint, Member, Model, Support }

pub const ea = 2000.0
pub const ei = 500.0

// Names the joints A, B, C and so on.
pub fn joints_at(points: [(F64, F64)]) -> List<Joint> {
  List.filled_by(points.size, i => Joint {
    name: "{Char(u8(65 + i))}",
    x: points[i].0,
    y: points[i].1,
  })
}

// The member "AB" runs from A to B.
pub fn member(name: Str, hinges: Hinges = :neither) -> Member {
  Member { name, start: name[..1], end: name[1..], ea, ei, hinges }
}

pub fn fixed(joint: Str) -> Support { Support { joint, holds: [:x, :y, :rotation] } }
pub fn pin(joint: Str) -> Support { Support { joint, holds: [:x, :y] } }
pub fn roller(joint: Str) -> Support { Support { joint, holds: [:y] } }

// One level member, AB.
pub fn beam(length: F64, supports: [Support], hinges: Hinges = :neither) -> Model {
  Model {
    joints: joints_at([(0.0, 0.0), (length, 0.0)]),
    members: [member("AB", hinges)],
    supports,
  }
}
