// Chooses a number or a string that meets everything that's asked of it.

import ../document/number { Number }
import ./range { Range }

// What's asked of a number, apart from its range.
pub data Numbers {
  step: Number? = none,              // It has to be a multiple of this,
  avoided_steps: List<Number> = [],  // and of none of these.
  excluded: Set<Number> = Set(),
}

pub fn Numbers.add_step(edit self, step: Number) {
  @step = if @step is some(earlier) { earlier.common_multiple(step) } else { step }
}

// Returns the number that's nearest to the range's target. Without a step there may be no nearest,
// so it then uses the range's count of decimal places, or as few more as it can.
pub fn Numbers.choose(self, range: Range) -> Number? {
  if range.is_pinched() {
    only = range.clamped_target()
    return if range.admits(only) and @allows(only) { only } else { none }
  }

  if @step is some(step) { return @choose_multiple(range, step) }

  // This ends, since a range of any width has allowed numbers once the step is fine enough.
  var places = range.places
  loop {
    if @choose_multiple(range, Number.unit(places)) is some(number) { return number }
    places += 1
  }
}

fn Numbers.choose_multiple(self, range: Range, step: Number) -> Number? {
  // Otherwise, only some of the multiples are avoided, and the next allowed one is never far.
  if @avoided_steps.any(avoided => step.is_multiple_of(avoided)) { return none }
  range.nearest(step, number => @allows(number))
}

fn Numbers.allows(self, number: Number) -> Bool {
  (@step.map(step => number.is_multiple_of(step)) else true)
    and not @avoided_steps.any(avoided => number.is_multiple_of(avoided))
    and not @excluded.has(number)
}

// What's asked of a string, apart from its length. If it has to be `exact`, the caller sees that
// the range of lengths has just that string's.
pub data Strings { exact: Text? = none, excluded: Set<Text> = Set() }

// Returns the length that's nearest to the range's target.
pub fn Strings.choose_length(self, lengths: Range) -> Number? {
  if @exact is some(text) and @excluded.has(text) { return none }
  lengths.nearest(Number(1), length => length.sign() > 0 or not @excluded.has(""))
}

// Returns a string of a length that `choose_length` chose. It's a run of a's, whose last character
// changes to avoid the excluded ones. It's none if a million of those have used up the characters.
pub fn Strings.choose(self, length: Size) -> Text? {
  if @exact is some(text) { return text }
  if length == 0 { return "" }

  start = "a".repeat(length - 1)
  for (first, last) in endings {
    for code in first..=last {
      text = "{start}{Char.of(code) else panic("the endings skip the surrogates")}"
      if not @excluded.has(text) { return text }
    }
  }

  none
}

const endings: List<(u32, u32)> = [(0x61, 0x7a), (0xe0, 0xd7ff), (0xe000, 0x10_ffff)]
