// What a stable frame does under one case or combination.
import ./balance { Tally, tolerance }
import ./force { Force }
import ./loading { Loading }
import ./model { Direction }
import ./noise { ErrorEstimate, Noise }
import ./peaks { Deflection }
import ./sections { MemberForces }
import ./shape { PointMovement, Shape }
import ./solver { Solver, State }
import ./structure { Bar, Structure, freedom }
import ./wide { Wide }

// The share of the largest movement by which a joint may still be out of place.
const most_drift = 1e-7

// The lists are in the order of the model's joints and members.
pub type Response {
  pub readonly name: Text,
  pub readonly displacements: List<Displacement>,
  pub readonly reactions: List<Reaction>,
  pub readonly members: List<MemberForces>,
  pub readonly noise: Noise,

  // What's needed to work out the movements between joints.
  bars: Frozen<List<Bar>>,
  movements: List<Wide>,  // of each freedom
  errors: ErrorEstimate,
  largest_movement: F64,
}

// A joint has no rotation if every member there is hinged and no support holds it.
pub data Displacement { joint: Text, x: F64, y: F64, rotation: F64? }

// What a support exerts on the frame. It's zero in a direction that the support doesn't hold.
pub data Reaction { joint: Text, fx: F64, fy: F64, moment: F64 }

internal spec fn Displacement.part(self, direction: Direction) -> F64? {
  match direction {
    :x => @x
    :y => @y
    :rotation => @rotation
  }
}

internal spec fn Reaction.part(self, direction: Direction) -> F64 {
  match direction {
    :x => @fx
    :y => @fy
    :rotation => @moment
  }
}

// The frame is stable, but floats can't hold its answer for this case or combination.
pub data Inaccurate { name: Text }

pub Inaccurate is Shown {
  fn text(self) -> Text {
    "the forces for \"{@name}\" can't be balanced accurately, because the frame is nearly a "
      + "mechanism or its numbers are too far apart in size"
  }
}

pub fn Response.displacement(self, joint: Str) -> Displacement? {
  @displacements.first_where(displacement => displacement.joint == joint)
}

pub fn Response.reaction(self, joint: Str) -> Reaction? {
  @reactions.first_where(reaction => reaction.joint == joint)
}

pub fn Response.member(self, name: Str) -> read MemberForces? {
  @members.first_where(member => member.name == name)
}

// Returns how the member with this name has moved. A shape is only worked out when it's asked for,
// and fails with `Inaccurate` if its movements overflow.
pub fn Response.shape(self, member: Str) -> Shape? {
  @shape_of(try @bars.find_where(bar => bar.name == member))
}

// The same, for every member.
pub fn Response.shapes(self) -> List<Shape> { List.filled_by(@bars.size, i => @shape_of(i)) }

internal fn Response.shape_of(self, position: Size) -> Shape {
  (bar, forces) = (@bars[position], @members[position])
  noise = @errors.of_offset(position, bar, forces.loads, @largest_movement)
  shape = Shape(bar, forces, @tip(bar.start, 0.0), @tip(bar.end, bar.length()), noise)
  if not shape.is_finite() { fail Inaccurate { name: @name } }
  shape
}

// The movement of a member's end, which is on this joint.
fn Response.tip(self, joint: Size, at: F64) -> PointMovement {
  (moved, noise) = (@displacements[joint], @noise.displacements[joint])
  PointMovement { at, x: moved.x, y: moved.y, x_noise: noise.x, y_noise: noise.y }
}

// Applies a measure, which is a weighted sum of these joints' movements in x and y.
internal fn Response.measured(self, joints: [Size], measure: fn([Wide]) -> F64) -> Deflection {
  size = joints.sum(at => @displacements[at].x.abs() + @displacements[at].y.abs())
  noise = @errors.of_measure(size, @largest_movement, measure)
  Deflection { value: measure(@movements), noise }
}

// This is the only way to make a Response, so none can skip the check.
internal fn Response.new(
  solver: Solver,
  structure: Structure,
  loading: Loading,
  state: State,
) -> Response {
  claim if succeeds {
    with_reactions(loading.tally, result.reactions, structure).is_balanced()
  }

  // The limit is written out, so that a change to `tolerance` can't loosen the claim with the code.
  claim if succeeds {
    state.error <= 1e-9 * with_reactions(loading.tally, result.reactions, structure).size()
  }

  // However well the forces balance, the joints have all but reached their place, which is finite.
  claim if succeeds {
    largest = largest_movement(result.displacements, loading.tally.lever)
    largest.is_finite() and state.drift <= 1e-7 * largest
  }

  claim if succeeds { result.name == loading.name and result.fits(structure) }
  claim if succeeds {
    result.holds_supports_at(structure, at => state.movements[at].high)
  }

  reactions = reactions_in(state, structure)
  tally = with_reactions(loading.tally, reactions, structure)
  is_accurate = tally.is_balanced() and state.error <= tolerance * tally.size()
  if not is_accurate { fail Inaccurate { name: loading.name } }

  // Beside the forces in a stiff part, the check above would pass a soft part that's nowhere near
  // its place. So the solver's estimate of that distance is checked too.
  displacements = displacements_in(state, structure)
  largest = largest_movement(displacements, tally.lever)
  has_converged = largest.is_finite() and state.drift <= most_drift * largest
  if not has_converged { fail Inaccurate { name: loading.name } }

  members = List.filled_by(structure.bars.size, i => {
    MemberForces(structure.bars[i], state.end_forces[i], loading.on_bars[i])
  })

  errors = ErrorEstimate(state, solver, structure, loading)
  noise = Noise(errors, structure, tally.size(), largest)
  Response {
    name: loading.name,
    displacements,
    reactions,
    members,
    noise,
    bars: solver.bars,
    movements: state.movements,
    errors,
    largest_movement: largest,
  }
}

// A rotation counts for as far as it swings the end of the lever.
fn largest_movement(displacements: [Displacement], lever: F64) -> F64 {
  var largest = 0.0
  for moved in displacements {
    largest = max(largest, moved.x.abs() + moved.y.abs() + (moved.rotation else 0.0).abs() * lever)
  }

  largest
}

fn with_reactions(take tally: Tally, reactions: [Reaction], structure: Structure) -> Tally {
  for reaction in reactions {
    at = structure.joint_named(reaction.joint) catch _ { panic("a reaction is at a joint") }
    force = Force { fx: reaction.fx, fy: reaction.fy, moment: reaction.moment }
    tally.add_reaction(structure, at, force)
  }

  tally
}

fn reactions_in(state: State, structure: Structure) -> List<Reaction> {
  claim are_at_supports(result, structure)

  var reactions = List<Reaction>()
  for at, joint in structure.joints {
    if not structure.is_supported(at) { continue }
    force = Force {} - state.unbalanced[at]
    reactions.push(Reaction {
      joint: joint.name,
      fx: if structure.is_held[freedom(at, :x)] { force.fx } else { 0.0 },
      fy: if structure.is_held[freedom(at, :y)] { force.fy } else { 0.0 },
      moment: if structure.is_held[freedom(at, :rotation)] { force.moment } else { 0.0 },
    })
  }

  reactions
}

fn displacements_in(state: State, structure: Structure) -> List<Displacement> {
  has_rotation = structure.has_rotations()
  List.filled_by(structure.joints.size, at => Displacement {
    joint: structure.joints[at].name,
    x: state.movements[freedom(at, :x)].high,
    y: state.movements[freedom(at, :y)].high,
    rotation: if has_rotation[at] { state.movements[freedom(at, :rotation)].high } else { none },
  })
}

// Whether it has the structure's members, with their hinges, and reactions at just its supports.
internal spec fn Response.fits(self, structure: Structure) -> Bool {
  are_at_supports(@reactions, structure)
    and @members.size == structure.bars.size
    and every i, bar in structure.bars {
      @members[i].name == bar.name and @members[i].hinges == bar.hinges
    }
}

// Whether each joint that's held has a reaction, and each reaction is zero where it isn't held.
spec fn are_at_supports(reactions: [Reaction], structure: Structure) -> Bool {
  (every reaction in reactions { reaction.is_where_held(structure) })
    and every at, joint in structure.joints {
      every direction: Direction {
        not structure.is_held[freedom(at, direction)]
          or any reaction in reactions { reaction.joint == joint.name }
      }
    }
}

// Whether a reaction is at one of the joints, and is zero in each direction that isn't held there.
spec fn Reaction.is_where_held(self, structure: Structure) -> Bool {
  any at, joint in structure.joints {
    joint.name == @joint and every direction: Direction {
      structure.is_held[freedom(at, direction)] or @part(direction) == 0.0
    }
  }
}

// Whether each joint is listed, and each freedom that's held has moved by just `amount`.
internal spec fn Response.holds_supports_at(
  self,
  structure: Structure,
  amount: fn(Size) -> F64,
) -> Bool {
  @displacements.size == structure.joints.size and every i, moved in @displacements {
    moved.joint == structure.joints[i].name and every direction: Direction {
      at = freedom(i, direction)
      not structure.is_held[at]
        or (moved.part(direction) is some(found) and identical(found, amount(at)))
    }
  }
}
