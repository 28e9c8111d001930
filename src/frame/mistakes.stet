// What can be wrong with a model, and the checks that its parts share.
import ./model { Direction }

// `place` says where the mistake is, as in `member "AB"`.
pub data InvalidModel { place: Text, mistake: Mistake }

pub type Mistake =
  | blank_name
  | repeated_name
  | unknown_joint(name: Text)
  | unknown_member(name: Text)
  | unknown_case(name: Text)
  | not_finite(field: Text)
  | not_positive(field: Text)
  | no_length
  | sliver(length: F64, shortest: F64)
  | second_support
  | holds_nothing
  | unjoined(member: Text)
  | off_member(name: Text, distance: F64, length: F64)
  | backward_load(member: Text)
  | not_held(joint: Text, direction: Direction)
  | unknown_loading(name: Text)
  | empty_list(field: Text)
  | listed_twice(field: Text, name: Text)
  | broken_chain(member: Text, joint: Text)
  | looped_chain(joint: Text)
  | close_ends(distance: F64, shortest: F64)
  | unknown_shape(member: Text, under: Text)

pub InvalidModel is Shown {
  fn text(self) -> Text { "{@place}: {@mistake.message()}" }
}

fn Mistake.message(self) -> Text {
  match self {
    :blank_name => "its name is blank"
    :repeated_name => "its name is used twice"
    :unknown_joint(name) => "there's no joint named \"{name}\""
    :unknown_member(name) => "there's no member named \"{name}\""
    :unknown_case(name) => "there's no case named \"{name}\""
    :not_finite(field) => "{field} must be a finite number"
    :not_positive(field) => "{field} must be above zero"
    :no_length => "its two ends are at the same point"
    :sliver(length, shortest) =>
      "it's only {length} long, and the shortest that's allowed in this frame is {shortest}"
    :second_support => "that joint already has a support"
    :holds_nothing => "it must hold at least one direction"
    :unjoined(member) => "it's on \"{member}\", but no member is joined to it"
    :off_member(name, distance, length) => "{distance} isn't on \"{name}\", which is {length} long"
    :backward_load(member) => "a load on \"{member}\" must end after it begins"
    :not_held(joint, direction) =>
      "\"{joint}\" can't settle in {direction.name}, since no support holds it that way"
    :unknown_loading(name) => "there's no case or combination named \"{name}\""
    :empty_list(field) => "{field} can't be empty"
    :listed_twice(field, name) => "{field} lists \"{name}\" twice"
    :broken_chain(member, joint) =>
      "its chain breaks at \"{joint}\", which \"{member}\" doesn't meet"
    :looped_chain(joint) => "its chain comes back to \"{joint}\""
    :close_ends(distance, shortest) =>
      "its ends are only {distance} apart, and the least that's allowed in this frame is {shortest}"
    :unknown_shape(member, under) =>
      "the movements of \"{member}\" are unknown under \"{under}\", since it's loaded and has no ei"
  }
}

// Runs the checks of one named part of the model, and says which part a mistake was in.
internal fn checking<T>(kind: Str, name: Str, checks: fn() -> T fails Mistake) -> T {
  checks() catch mistake { fail InvalidModel { place: "{kind} \"{name}\"", mistake } }
}

internal fn finite(value: F64, field: Str) -> F64 {
  if not value.is_finite() { fail Mistake.not_finite(field) }
  value
}

internal fn positive(value: F64, field: Str) -> F64 {
  if finite(value, field) <= 0.0 { fail Mistake.not_positive(field) }
  value
}

// Gives a new name the next position.
internal fn add_name(edit positions: Map<Text, Size>, name: Str) {
  if name.is_blank() { fail Mistake.blank_name }
  if positions.has(name) { fail Mistake.repeated_name }
  position = positions.size
  positions[name] = position
}
