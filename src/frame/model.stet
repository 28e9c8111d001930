// What an engineer supplies: the frame, and the loads on it.
//
// x points right and y points up. Rotations and moments are positive counterclockwise. Any units
// will do, if they're consistent, and angles are in radians.
import json { Json }

pub Model is Json

pub data Model {
  joints: List<Joint>,
  members: List<Member>,
  supports: List<Support> = [],
  cases: List<LoadCase> = [],
  combinations: List<Combination> = [],
  spans: List<Span> = [],
}

// The three ways that a joint can move.
pub type Direction = x | y | rotation

pub data Joint { name: Text, x: F64, y: F64 }

// A straight beam or column between the joints named `start` and `end`.
pub data Member {
  name: Text,
  start: Text,
  end: Text,
  ea: F64,        // the stiffness in stretching: Young's modulus times the section's area
  ei: F64 = 0.0,  // the stiffness in bending, which isn't needed if both ends are hinged
  hinges: Hinges = :neither,
}

// The ends of a member that turn freely on their joints.
pub table Hinges | at_start: Bool | at_end: Bool {
  neither        | false          | false
  start          | true           | false
  end            | false          | true
  both           | true           | true
}

// A fixed base holds all three directions, a pin holds x and y, and a roller holds one of them.
pub data Support { joint: Text, holds: List<Direction> }

// Loads that act together, such as snow or wind.
pub data LoadCase {
  name: Text,
  joint_loads: List<JointLoad> = [],
  point_loads: List<PointLoad> = [],
  distributed_loads: List<DistributedLoad> = [],
  settlements: List<Settlement> = [],
}

pub data JointLoad { joint: Text, fx: F64 = 0.0, fy: F64 = 0.0, moment: F64 = 0.0 }

// A load along a member is given in the frame's axes or in the member's own, where x runs from its
// start to its end, and y is a quarter turn counterclockwise from that.
pub type Axes = global | local

pub data PointLoad {
  member: Text,
  at: F64,  // the distance from the member's start
  fx: F64 = 0.0,
  fy: F64 = 0.0,
  moment: F64 = 0.0,
  axes: Axes = :global,
}

// A force for each unit of the member's length. Unless it says otherwise, it's uniform and covers
// the whole member. It can change evenly, from `wx` and `wy` at `from` to `wx_end` and `wy_end`.
pub data DistributedLoad {
  member: Text,
  wx: F64 = 0.0,
  wy: F64 = 0.0,
  wx_end: F64? = none,
  wy_end: F64? = none,
  from: F64 = 0.0,
  to: F64? = none,
  axes: Axes = :global,
}

// A support's movement, in a direction that it holds. Sinking is a negative amount in y.
pub data Settlement { joint: Text, direction: Direction, amount: F64 }

// The cases named in `factors`, each scaled by its factor, along with its settlements. A
// combination can't have the same name as a case.
pub data Combination { name: Text, factors: Map<Text, F64> }

// A chain of members whose deflection is checked. That's measured square to the line from its start
// to its end, and is positive a quarter turn counterclockwise from that line.
pub data Span {
  name: Text,
  start: Text,               // a joint
  members: List<Text>,       // in order from there, each drawn either way round
  limit: F64,                // 360 allows a deflection of a 360th of the distance between its ends
  under: List<Text>,         // the cases and combinations to check
  cantilever: Bool = false,  // whether to subtract just its start's movement, and not both ends'
}
