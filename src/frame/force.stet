// A force and a moment that act at one point.
import ./model { Direction }

pub data Force { fx: F64 = 0.0, fy: F64 = 0.0, moment: F64 = 0.0 }
pub Force is vector

internal fn Force.part(self, direction: Direction) -> F64 {
  match direction {
    :x => @fx
    :y => @fy
    :rotation => @moment
  }
}

// The same force, turned counterclockwise by an angle.
internal fn Force.turned(self, cos: F64, sin: F64) -> Force {
  Force { fx: cos * @fx - sin * @fy, fy: sin * @fx + cos * @fy, moment: @moment }
}

// The force without its signs.
internal fn Force.sizes(self) -> Force {
  Force { fx: @fx.abs(), fy: @fy.abs(), moment: @moment.abs() }
}

// Turns a force's sizes by an angle or back, so that none cancel.
internal fn Force.turned_sizes(self, cos: F64, sin: F64) -> Force {
  (c, s) = (cos.abs(), sin.abs())
  Force { fx: c * @fx + s * @fy, fy: s * @fx + c * @fy, moment: @moment }
}

// What the two joints exert on a member, in the member's own axes: x runs from its start to its
// end, and y is a quarter turn counterclockwise from that.
internal data EndForces { start: Force = Force {}, end: Force = Force {} }
pub EndForces is vector

internal fn EndForces.sizes(self) -> EndForces {
  EndForces { start: @start.sizes(), end: @end.sizes() }
}
