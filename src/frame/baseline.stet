// The line from a span's start to its end, which its deflections are measured from.
//
// This works with 32 digits, so a span that moves far as one body still gets its small deflection.
import ./chain { Chain }
import ./peaks { Deflection }
import ./response { Response }
import ./shape { Gauge }
import ./structure { Bar, Structure, freedom }
import ./wide { Wide }

internal type Baseline { chain: read Chain, structure: read Structure, direction: Vector }

internal fn Baseline.new(chain: Chain, structure: Structure) -> Baseline {
  direction = between(chain.start, chain.end, structure).scaled(1.0 / chain.length)
  Baseline { chain, structure, direction }
}

// How the span measures one of its members, in this response.
internal fn Baseline.gauge(self, bar: Bar, response: Response) -> Gauge {
  direction = between(bar.start, bar.end, @structure).scaled(1.0 / bar.length())
  Gauge {
    start: @deflection(bar.start, response),
    end: @deflection(bar.end, response),
    cos: @along(direction).high,
    sin: @across(direction).high,
  }
}

fn Baseline.deflection(self, joint: Size, response: Response) -> Deflection {
  is_on_line = joint == @chain.start or (joint == @chain.end and not @chain.is_cantilever)
  if is_on_line { return Deflection {} }
  response.measured([@chain.start, joint, @chain.end], movements => @measure(joint, movements))
}

// A joint's deflection, given the movement of each freedom.
fn Baseline.measure(self, joint: Size, movements: [Wide]) -> F64 {
  (start, end) = (@chain.start, @chain.end)
  own = @across(shift_between(start, joint, movements))
  if @chain.is_cantilever { return own.high }

  // Both terms are multiplied by the length, which is divided out after they're combined.
  far = @across(shift_between(start, end, movements))
  projection = @along(between(start, joint, @structure))
  length = @along(between(start, end, @structure))
  own.times(length).minus(far.times(projection)).high / length.high
}

fn Baseline.along(self, vector: Vector) -> Wide {
  @direction.x.times(vector.x).plus(@direction.y.times(vector.y))
}

fn Baseline.across(self, vector: Vector) -> Wide {
  @direction.x.times(vector.y).minus(@direction.y.times(vector.x))
}

data Vector { x: Wide, y: Wide }

fn Vector.scaled(self, factor: F64) -> Vector {
  Vector { x: @x.scaled(factor), y: @y.scaled(factor) }
}

// Where one joint is from another.
fn between(from: Size, to: Size, structure: Structure) -> Vector {
  (a, b) = (structure.joints[from], structure.joints[to])
  Vector { x: Wide.sum(b.x, -a.x), y: Wide.sum(b.y, -a.y) }
}

// How much further one joint moves than another.
fn shift_between(from: Size, to: Size, movements: [Wide]) -> Vector {
  Vector {
    x: movements[freedom(to, :x)].minus(movements[freedom(from, :x)]),
    y: movements[freedom(to, :y)].minus(movements[freedom(from, :y)]),
  }
}
