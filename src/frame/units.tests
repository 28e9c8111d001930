// Checks that a random frame behaves the same way in any units. A tolerance that has a unit hidden
// in it, or a moment that's compared with a force, would break that.
import random
import ./analysis { analyze }
import ./drawn { draw_case, draw_frame }
import ./model { LoadCase, Model }
import ./response { Response }

// What a length of 1 and a force of 1 become.
data Units { length: F64, force: F64 }

fn Units.moment(self) -> F64 { @force * @length }

fn Units.convert(self, take model: Model) -> Model {
  for edit joint in model.joints {
    joint.x *= @length
    joint.y *= @length
  }

  for edit member in model.members {
    member.ea *= @force
    member.ei *= @moment() * @length
  }

  for edit case in model.cases { @convert_loads(edit case) }

  model
}

fn Units.convert_loads(self, edit case: LoadCase) {
  for edit load in case.joint_loads {
    load.fx *= @force
    load.fy *= @force
    load.moment *= @moment()
  }

  for edit load in case.point_loads {
    load.at *= @length
    load.fx *= @force
    load.fy *= @force
    load.moment *= @moment()
  }

  intensity = @force / @length
  for edit load in case.distributed_loads {
    load.from *= @length
    load.to = load.to.map(to => to * @length)
    load.wx *= intensity
    load.wy *= intensity
    load.wx_end = load.wx_end.map(w => w * intensity)
    load.wy_end = load.wy_end.map(w => w * intensity)
  }

  for edit settlement in case.settlements {
    if settlement.direction is not :rotation { settlement.amount *= @length }
  }
}

// Every number in a response, converted back from these units.
fn Units.numbers_in(self, response: Response) -> List<F64> {
  var numbers = List<F64>()
  for moved in response.displacements {
    numbers.extend([moved.x / @length, moved.y / @length, moved.rotation else 0.0])
  }

  for held in response.reactions {
    numbers.extend([held.fx / @force, held.fy / @force, held.moment / @moment()])
  }

  for cut in response.members.flat_map(member => member.sections()) {
    numbers.extend([cut.at / @length, cut.axial / @force, cut.shear / @force])
    numbers.push(cut.moment / @moment())
  }

  numbers
}

test "a random frame has the same mechanisms or results in any units" (seed: u32) {
  var rng = random.new(seed)

  // Scaling by a power of four rounds nothing, even under a square root, so the match is exact.
  // Only a zero may differ, where refinement shrinks its rounding until that underflows.
  units = Units {
    length: 1.0.ldexp(2 * rng.between(-20, 20)),
    force: 1.0.ldexp(2 * rng.between(-300, 300)),
  }

  loop {
    var model = draw_frame(edit rng)
    model.cases = [draw_case("load", model, edit rng)]
    match (analyze(model), analyze(units.convert(model))) {
      (:unstable(plain), :unstable(converted)) => expect converted == plain
      (:solved(plain), :solved(converted)) => {
        found = units.numbers_in(converted.cases[0])
        wanted = Units { length: 1.0, force: 1.0 }.numbers_in(plain.cases[0])
        expect found.size == wanted.size
        for i, value in wanted { expect (found[i] - value).abs() < 1e-100 }
        return
      }
      else => panic("only one of them is stable")
    }
  }
}
