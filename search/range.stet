// The numbers between two limits, and which of them is wanted most.

import ../document/number { Number }
import ../document/value { Kind }
import ../schema/rules { Bound }

pub type Range {
  lower: Bound? = none,
  upper: Bound? = none,
  pub aim: Number? = none,  // The limit to get near to. Without one, that's zero.
  pub places: Size = 0,     // How many decimal places to try first, for a number with no step.
}

// Returns the measures that a kind of value can have. Only a number's can be negative.
pub fn Range.of(kind: Kind) -> Range {
  Range {
    lower: if kind == :number { none } else { Bound { kind, side: :lower, limit: Number(0) } },
  }
}

pub fn Range.admits(self, number: Number) -> Bool {
  admits(@lower, number) and admits(@upper, number)
}

pub fn Range.narrow(edit self, bound: Bound) {
  edit end = if bound.side == :lower { @lower } else { @upper }
  if admits(end, bound.limit) { end = bound }
}

// Whether the range has no width, so that at most one number is in it.
pub fn Range.is_pinched(self) -> Bool {
  @lower is some(lower) and @upper is some(upper) and lower.limit.compare(upper.limit) >= 0
}

// Returns how far a number is from the aim, if there is one.
pub fn Range.gap(self, number: Number) -> Number { @aim?.distance(number) else Number(0) }

fn Range.target(self) -> Number { @aim else Number(0) }

// Returns the target, or the limit that it's beyond.
pub fn Range.clamped_target(self) -> Number {
  target = @target()
  if @lower is some(lower) and not lower.admits(target) { return lower.limit }
  if @upper is some(upper) and not upper.admits(target) { return upper.limit }
  target
}

// Returns the allowed multiple of `step` in the range that's nearest to the target, and of two, the
// greater. In each direction, `is_allowed` has to accept a multiple sooner or later.
pub fn Range.nearest(self, step: Number, is_allowed: fn(Number) -> Bool) -> Number? {
  target = @target()
  start = @clamped_target().round_down(step)
  if start == target and @admits(start) and is_allowed(start) { return start }

  var below = start, above = start.add(step)
  while admits(@lower, below) and not (@admits(below) and is_allowed(below)) {
    below = below.add(step.negated())
  }

  while admits(@upper, above) and not (@admits(above) and is_allowed(above)) {
    above = above.add(step)
  }

  if not @admits(below) {
    return if @admits(above) { above } else { none }
  }

  is_above_nearer = @admits(above) and above.distance(target).compare(below.distance(target)) <= 0
  if is_above_nearer { above } else { below }
}

pub fn Range.nearest_whole(self) -> Number? { @nearest(Number(1), _ => true) }

pub fn Range.least_whole(self) -> Number? { Range { ..self, aim: @lower?.limit }.nearest_whole() }

pub fn Range.upper_limit(self) -> Number? { @upper?.limit }

fn admits(end: Bound?, number: Number) -> Bool {
  if end is some(bound) { bound.admits(number) } else { true }
}
