import ./samples { beam, joints_at }

// The end forces on a member that's 2 long, with EA = 2000 and EI = 500, when one freedom moves
// by 1.
fn stiffness_column(hinges: Hinges, moved: Int) -> List<F64> {
  structure = Structure(beam(2.0, [], hinges))
  movements = List.filled_by(6, at => Wide { high: if at == moved { 1.0 } else { 0.0 } })
  EndForces { start, end } = elastic_forces(structure.bars[0], structure, movements)
  [start.fx, start.fy, start.moment, end.fx, end.fy, end.moment]
}

test "a member has the textbook's stiffness" {
  expect stiffness_column(:neither, 0) == [1000.0, 0.0, 0.0, -1000.0, 0.0, 0.0]
  expect stiffness_column(:neither, 1) == [0.0, 750.0, 750.0, 0.0, -750.0, 750.0]
  expect stiffness_column(:neither, 2) == [0.0, 750.0, 1000.0, 0.0, -750.0, 500.0]
  expect stiffness_column(:neither, 5) == [0.0, 750.0, 500.0, 0.0, -750.0, 1000.0]
  expect stiffness_column(:end, 2) == [0.0, 375.0, 750.0, 0.0, -375.0, 0.0]
  expect stiffness_column(:start, 4) == [0.0, -187.5, 0.0, 0.0, 187.5, -375.0]
}

test "turning a hinged end takes no force" {
  for (hinges, moved) in [(Hinges.start, 2), (:end, 5), (:both, 1), (:both, 2), (:both, 5)] {
    expect stiffness_column(hinges, moved).all(force => force == 0.0)
  }
}

test "swinging a very stiff member as one body takes no force" {
  var model = beam(1.0, [])
  model.joints = joints_at([(0.1, 0.7), (3.3, 1.9)])
  model.members[0].ea = 1e20
  model.members[0].ei = 1e20
  structure = Structure(model)
  turn = Wide { high: 0.37 }
  var movements = List<Wide>()
  for joint in model.joints {
    movements.extend([turn.scaled(-joint.y), turn.scaled(joint.x), turn])
  }

  force = elastic_forces(structure.bars[0], structure, movements).start
  expect Direction.all.all(direction => force.part(direction).abs() < 1e-10)
}
