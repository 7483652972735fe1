// What a ./walk leaves behind: which lengths have a string, and the first string of each.

import ../document/number { Number }
import ../schema/rules { Bound }
import ./range { Range }

pub data Trail {
  ending_size: Size,  // How much longer a level's whole string is than its prefixes.
  has_empty: Bool = false,
  levels: List<Level> = [],   // One for each layer, by the length of its prefixes.
  cycle_start: Size? = none,  // The levels from this one on repeat forever.
}

pub data Level {
  links: List<Link> = [],  // How each prefix of the next layer was made.
  finish: Finish? = none,  // How the first whole string was.
}

// One of a layer's prefixes, and a character to add to it.
pub data Link { parent: Size, char: Char }

// One of a layer's prefixes, and what makes a whole string of it.
pub data Finish { parent: Size, ending: List<Char> }

// Returns the length that has a string and is nearest to the range's target.
pub fn Trail.nearest(self, lengths: Range) -> Number? {
  var known = lengths
  is_endless =
    @cycle_start is some(start) and @levels[start..].any(level => level.finish is not none)
  if not is_endless {
    known.narrow(Bound {
      kind: :string,
      side: :upper,
      limit: Number(max(@levels.size + @ending_size - 1, 0)),
    })
  }

  known.nearest(Number(1), length => {
    depth = length.add(Number(-@ending_size))
    length.sign() == 0 and @has_empty
      or depth.sign() >= 0 and @level(@folded(depth))?.finish is not none
  })
}

// Returns the first string of a length that has one.
pub fn Trail.spell(self, length: Size) -> Text {
  if length == 0 { return "" }

  depth = length - @ending_size
  finish = @level(depth)?.finish else panic("there's a string of this length")
  var chars = finish.ending.reversed(), parent = finish.parent
  for earlier in reverse 0..depth {
    link = (@level(earlier) else panic("a later level has been reached")).links[parent]
    chars.push(link.char)
    parent = link.parent
  }

  chars.reverse()
  Text.from_chars(chars)
}

fn Trail.level(self, depth: Size) -> read Level? {
  if depth < @levels.size { return @levels[depth] }
  start = try @cycle_start
  @levels[start + (depth - start) % (@levels.size - start)]
}

// Returns a depth that fits in a Size, and comes at the same point in the cycle.
fn Trail.folded(self, depth: Number) -> Size {
  past = depth.add(Number(-@levels.size))
  folded = if past.sign() > 0 and @cycle_start is some(start) {
    depth.distance(past.round_down(Number(@levels.size - start)))
  } else {
    depth
  }

  folded.to_int() else panic("it's within one cycle of the levels")
}
