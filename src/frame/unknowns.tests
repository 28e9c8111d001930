import random
import ./model { Joint, Member, Model }
import ./samples { beam, fixed, pin, roller }

fn unknown_freedoms(model: Model) -> List<Size> { Unknowns(Structure(model)).freedoms.sorted() }

test "whatever a support doesn't hold is unknown" {
  expect unknown_freedoms(beam(4.0, [fixed("A")])) == [3, 4, 5]
  expect unknown_freedoms(beam(4.0, [pin("A"), roller("B")])) == [2, 3, 5]
}

test "a joint where every member is hinged has no rotation to solve for" {
  expect unknown_freedoms(beam(4.0, [], :start)) == [0, 1, 3, 4, 5]
  expect unknown_freedoms(beam(4.0, [], :both)) == [0, 1, 3, 4]
}

test "a chain is numbered from end to end, however its joints are listed" (seed: u8) {
  var joints = List.filled_by(20, i => Joint { name: "{i}", x: F64(i), y: 0.0 })
  var rng = random.new(seed)
  rng.shuffle(edit joints)
  members = List.filled_by(19, i => {
    Member { name: "{i}", start: "{i}", end: "{i + 1}", ea: 1.0, ei: 1.0 }
  })

  structure = Structure(Model { joints, members })
  unknowns = Unknowns(structure)
  for column, at in unknowns.freedoms { expect unknowns.columns[at] == column }
  for bar in structure.bars {
    start = unknowns.columns[freedom(bar.start, :x)] else panic("nothing is held")
    end = unknowns.columns[freedom(bar.end, :x)] else panic("nothing is held")
    expect (start - end).abs() == 3
  }
}
