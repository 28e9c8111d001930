import ./frame/stability { Movement, Restraint }

fn mechanism(joint: Str, is_positive: Bool) -> Mechanism {
  Mechanism {
    movements: Direction.all.map(direction => Movement { joint, direction, is_positive }),
    restraint: Restraint { joint, direction: :y },
  }
}

test "each mechanism is put in words" {
  expect text_report(:unstable([mechanism("A", true), mechanism("B", false)]), 1) == """
    The frame is unstable, so there are no results. It can move freely in 2 independent ways.

    Mechanism 1, which holding A in y would stop:
      A moves right (x), moves up (y), turns counterclockwise

    Mechanism 2, which holding B in y would stop:
      B moves left (x), moves down (y), turns clockwise

    """
}
