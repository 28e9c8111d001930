// Checks the results for random frames against the stiffness method as textbooks give it: a dense
// matrix, and a rotation of its own for each hinged end. None of this calls the library's code.
import random
import ./drawn { draw_case, draw_sound_frame, position }
import ./model { Axes, Combination, LoadCase, Member, Model }
import ./response { Response }
import ./solving { solve }

// A member, with the positions in the big matrix of its six end movements.
data Element { member: Member, slots: List<Int>, length: F64, cos: F64, sin: F64 }

// A load on an element, in its own axes.
data Push { at: F64, along: F64, across: F64, moment: F64 }

fn element(model: Model, i: Int) -> Element {
  member = model.members[i]
  (a, b) = (position(member.start), position(member.end))
  (run, rise) = (model.joints[b].x - model.joints[a].x, model.joints[b].y - model.joints[a].y)
  length = run.hypot(rise)
  own = 3 * model.joints.size + 2 * i
  start_turn = if member.hinges is :start | :both { own } else { 3 * a + 2 }
  end_turn = if member.hinges is :end | :both { own + 1 } else { 3 * b + 2 }
  slots: List<Int> = [3 * a, 3 * a + 1, start_turn, 3 * b, 3 * b + 1, end_turn]
  Element { member, slots, length, cos: run / length, sin: rise / length }
}

// The end forces, in the element's axes, that these movements of the whole frame cause.
fn Element.resistance(self, moved: [F64]) -> List<F64> {
  (l, a, b) = (@length, @member.ea / @length, @member.ei / @length.powi(3))
  stiffness = [
    [a, 0.0, 0.0, -a, 0.0, 0.0],
    [0.0, 12.0 * b, 6.0 * b * l, 0.0, -12.0 * b, 6.0 * b * l],
    [0.0, 6.0 * b * l, 4.0 * b * l * l, 0.0, -6.0 * b * l, 2.0 * b * l * l],
    [-a, 0.0, 0.0, a, 0.0, 0.0],
    [0.0, -12.0 * b, -6.0 * b * l, 0.0, 12.0 * b, -6.0 * b * l],
    [0.0, 6.0 * b * l, 2.0 * b * l * l, 0.0, -6.0 * b * l, 4.0 * b * l * l],
  ]

  local = rotated(@slots.map(slot => moved[slot]), @cos, -@sin)
  stiffness.map(row => dot(row, local))
}

fn dot(a: [F64], b: [F64]) -> F64 {
  var total = 0.0
  for i, value in a { total += value * b[i] }
  total
}

fn rotated(v: [F64], c: F64, s: F64) -> List<F64> {
  [0, 3].flat_map(i => [c * v[i] - s * v[i + 1], s * v[i] + c * v[i + 1], v[i + 2]].map(x => x))
}

fn Element.push(self, at: F64, fx: F64, fy: F64, moment: F64, axes: Axes) -> Push {
  (c, s) = if axes is :local { (1.0, 0.0) } else { (@cos, @sin) }
  Push { at, along: c * fx + s * fy, across: c * fy - s * fx, moment }
}

// The loads up to a distance, where Boole's rule turns a distributed load into five point loads.
fn Element.pushes(self, case: LoadCase, until: F64) -> List<Push> {
  var pushes = case.point_loads
    .filter(load => load.member == @member.name and load.at <= until)
    .map(load => @push(load.at, load.fx, load.fy, load.moment, load.axes))
  for load in case.distributed_loads.filter(load => load.member == @member.name) {
    to = load.to else @length
    covered = max(min(to, until) - load.from, 0.0)
    for i, weight in [7.0, 32.0, 12.0, 32.0, 7.0] {
      at = load.from + covered * F64(i) / 4.0
      share = (at - load.from) / (to - load.from)
      wx = load.wx * (1.0 - share) + (load.wx_end else load.wx) * share
      wy = load.wy * (1.0 - share) + (load.wy_end else load.wy) * share
      width = covered * weight / 90.0
      pushes.push(@push(at, wx * width, wy * width, 0.0, load.axes))
    }
  }

  pushes
}

// The work that the loads do through each of the six shape functions.
fn Element.end_loads(self, case: LoadCase) -> List<F64> {
  var loads = List.filled(6, 0.0)
  for Push { at, along, across, moment } in @pushes(case, F64.infinity()) {
    (l, t) = (@length, at / @length)
    loads[0] += along * (1.0 - t)
    loads[1] += across * (1.0 - 3.0 * t * t + 2.0 * t * t * t) + moment * 6.0 * (t * t - t) / l
    loads[2] += across * l * (t - 2.0 * t * t + t * t * t) + moment * (1.0 - 4.0 * t + 3.0 * t * t)
    loads[3] += along * t
    loads[4] += across * (3.0 * t * t - 2.0 * t * t * t) + moment * 6.0 * (t - t * t) / l
    loads[5] += across * l * (t * t * t - t * t) + moment * (3.0 * t * t - 2.0 * t)
  }

  loads
}

// Adds up six forces from each element, in the frame's axes.
fn assemble(model: Model, forces: fn(Element) -> List<F64>) -> List<F64> {
  var total = List.filled(3 * model.joints.size + 2 * model.members.size, 0.0)
  for i in 0..model.members.size {
    e = element(model, i)
    for k, force in rotated(forces(e), e.cos, e.sin) { total[e.slots[k]] += force }
  }

  total
}

// Solves equations whose right sides are in their last column, by Gauss-Jordan elimination.
fn eliminate(take rows: List<List<F64>>) -> List<F64> {
  for k in 0..rows.size {
    best = k + (rows[k..].find_max_by(row => row[k].abs()) else panic("row k is there"))
    rows.swap(k, best)
    pivot = rows[k].map(value => value / rows[k][k])
    for edit row in rows {
      row = List.filled_by(row.size, at => row[at] - row[k] * pivot[at])
    }

    rows[k] = pivot
  }

  rows.map(row => row[rows.size])
}

const cuts = [0.1, 0.4, 0.6, 0.9]

// Every number in the answer to a case, in the order that `numbers_in` lists them.
fn textbook_numbers(model: Model, case: LoadCase) -> List<F64> {
  var loads = assemble(model, e => e.end_loads(case))
  for load in case.joint_loads {
    for k, value in [load.fx, load.fy, load.moment] { loads[3 * position(load.joint) + k] += value }
  }

  units = List.filled_by(loads.size, i => {
    List.filled_by(loads.size, k => if k == i { 1.0 } else { 0.0 })
  })

  stiffness = units.map(unit => assemble(model, e => e.resistance(unit)))
  var rows = List.filled_by(loads.size, i => {
    if stiffness[i][i] == 0.0 { units[i] + [0.0] } else { stiffness[i] + [loads[i]] }
  })

  for support in model.supports {
    for direction in support.holds {
      at = 3 * position(support.joint) + Int(direction)
      given =
        case.settlements.first_where(s => s.joint == support.joint and s.direction == direction)
      rows[at] = units[at] + [given?.amount else 0.0]
    }
  }

  moved = eliminate(rows)
  var numbers = copy moved[..3 * model.joints.size]
  for support in model.supports {
    for k in 0..3 {
      at = 3 * position(support.joint) + k
      numbers.push(dot(stiffness[at], moved) - loads[at])
    }
  }

  for i in 0..model.members.size {
    e = element(model, i)
    (resisted, loaded) = (e.resistance(moved), e.end_loads(case))
    f = List.filled_by(6, k => resisted[k] - loaded[k])
    numbers.extend([-f[0], f[1], -f[2], f[3], -f[4], f[5]])
    for share in cuts {
      at = share * e.length
      var axial = -f[0], shear = f[1], moment = f[1] * at - f[2]
      for push in e.pushes(case, at) {
        axial -= push.along
        shear += push.across
        moment += push.across * (at - push.at) - push.moment
      }

      numbers.extend([axial, shear, moment])
    }
  }

  numbers
}

fn numbers_in(response: Response) -> List<F64> {
  var numbers = List<F64>()
  for moved in response.displacements {
    numbers.extend([moved.x, moved.y, moved.rotation else 0.0])
  }

  for reaction in response.reactions { numbers.extend([reaction.fx, reaction.fy, reaction.moment]) }
  for member in response.members {
    inside = cuts.map(share => member.section(share * member.length()) else panic("it's on it"))
    for section in [member.start, member.end].map(end => end) + inside {
      numbers.extend([section.axial, section.shear, section.moment])
    }
  }

  numbers
}

fn expect_same(response: Response, wanted: [F64]) {
  found = numbers_in(response)
  expect found.size == wanted.size
  for i, value in wanted {
    expect (found[i] - value).abs() <= 1e-7 * (1.0 + value.abs())
  }
}

test "random frames get the textbook's answers, and combinations are sums of them" (seed: u32) {
  var rng = random.new(seed), model = draw_sound_frame(edit rng)
  model.cases = [draw_case("dead", model, edit rng), draw_case("wind", model, edit rng)]
  model.combinations = [
    Combination { name: "both", factors: Map.of_pairs([("wind", -1.5), ("dead", 0.9)]) },
  ]

  results = solve(model)
  dead = textbook_numbers(model, model.cases[0])
  wind = textbook_numbers(model, model.cases[1])
  expect_same(results.cases[0], dead)
  expect_same(results.cases[1], wind)
  expect_same(
    results.combinations[0],
    List.filled_by(dead.size, i => 0.9 * dead[i] - 1.5 * wind[i]),
  )

  for member in results.combinations[0].members {
    if member.hinges.at_start { expect member.section(0.0, :before)?.moment == 0.0 }
    if member.hinges.at_end {
      expect member.section(member.length(), :after)?.moment == 0.0
    }
  }
}
