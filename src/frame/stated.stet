// What a model states, worked out from its names alone. Claims compare the library's answers with
// these, so they share none of its code, and are never built.
import ./model { Direction, Support }

internal spec fn is_held_by(supports: [Support], joint: Str, direction: Direction) -> Bool {
  any support in supports { support.joint == joint and support.holds.has(direction) }
}
