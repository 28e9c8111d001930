import random
import ./model { Joint, Member, Model }
import ./samples { beam, fixed, pin, roller }
import ./structure { joint_of }

fn unknown_freedoms(model: Model) -> List<Size> { Unknowns(Structure(model)).freedoms.sorted() }

test "whatever a support doesn't hold is unknown" {
  expect unknown_freedoms(beam(4.0, [fixed("A")])) == [3, 4, 5]
  expect unknown_freedoms(beam(4.0, [pin("A"), roller("B")])) == [2, 3, 5]
}

test "a joint where every member is hinged has no rotation to solve for" {
  expect unknown_freedoms(beam(4.0, [], :start)) == [0, 1, 3, 4, 5]
  expect unknown_freedoms(beam(4.0, [], :both)) == [0, 1, 3, 4]
}

test "a chain is numbered from end to end, however its joints are listed" (seed: u8) {
  var joints = List.filled_by(20, i => Joint { name: "{i}", x: F64(i), y: 0.0 })
  var rng = random.new(seed)
  rng.shuffle(edit joints)
  members = List.filled_by(19, i => {
    Member { name: "{i}", start: "{i}", end: "{i + 1}", ea: 1.0, ei: 1.0 }
  })

  structure = Structure(Model { joints, members })
  unknowns = Unknowns(structure)
  for column, at in unknowns.freedoms { expect unknowns.columns[at] == column }
  for bar in structure.bars {
    start = unknowns.columns[freedom(bar.start, :x)] else panic("nothing is held")
    end = unknowns.columns[freedom(bar.end, :x)] else panic("nothing is held")
    expect (start - end).abs() == 3
  }
}

test "each loose piece has its columns together, however the joints are listed" (seed: u8) {
  // Joint i is in piece i % 4, and is joined to an earlier one there.
  var joints = List.filled_by(20, i => Joint { name: "{i}", x: F64(i), y: 0.0 })
  var rng = random.new(seed)
  rng.shuffle(edit joints)
  members = List.filled_by(16, i => {
    start = i % 4 + 4 * rng.below(i / 4 + 1)
    Member { name: "{i}", start: "{start}", end: "{i + 4}", ea: 1.0, ei: 1.0 }
  })

  freedoms = Unknowns(Structure(Model { joints, members })).freedoms
  var pieces = freedoms.map(at => joints[joint_of(at)].x % 4.0)
  pieces.dedup()
  expect pieces.size == 4
}
