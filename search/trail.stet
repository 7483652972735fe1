// What a ./walk leaves behind: which lengths have a string, and the first string of each.

import ../document/number { Number }
import ../schema/rules { Bound }
import ./range { Range }

pub data Trail {
  has_empty: Bool = false,
  levels: List<Level> = [],   // One for each layer, by the length of its prefixes.
  cycle_start: Size? = none,  // The levels from this one on repeat forever.
}

pub data Level {
  links: List<Link> = [],  // How each prefix of the next layer was made.
  finish: Link? = none,    // How the first whole string was.
}

// One of a layer's prefixes, and a character to add to it.
pub data Link { parent: Size, char: Char }

// Returns the length that has a string and is nearest to the range's target.
pub fn Trail.nearest(self, lengths: Range) -> Number? {
  var known = lengths
  is_endless =
    @cycle_start is some(start) and @levels[start..].any(level => level.finish is not none)
  if not is_endless {
    known.narrow(Bound { kind: :string, side: :upper, limit: Number(@levels.size) })
  }

  known.nearest(Number(1), length => {
    if length.sign() == 0 { @has_empty } else { @level(@folded(length) - 1).finish is not none }
  })
}

// Returns the first string of a length that has one.
pub fn Trail.spell(self, length: Size) -> Text {
  if length == 0 { return "" }

  var link = @level(length - 1).finish else panic("there's a string of this length")
  var chars: List<Char> = [link.char]
  for depth in reverse 0..length - 1 {
    link = @level(depth).links[link.parent]
    chars.push(link.char)
  }

  chars.reverse()
  Text.from_chars(chars)
}

fn Trail.level(self, depth: Size) -> read Level {
  if depth < @levels.size { return @levels[depth] }
  start = @cycle_start else panic("only a cycle goes on past the levels")
  @levels[start + (depth - start) % (@levels.size - start)]
}

// Returns a length that fits in a Size, and comes at the same point in the cycle.
fn Trail.folded(self, length: Number) -> Size {
  past = length.add(Number(-@levels.size))
  folded = if past.sign() > 0 and @cycle_start is some(start) {
    length.distance(past.round_down(Number(@levels.size - start)))
  } else {
    length
  }

  folded.to_int() else panic("it's within one cycle of the levels")
}
