// Dictionary order, which breaks the ties between strings that a pattern has a say in.

import ./chars { CharSet, Span, last_code, surrogates }

// Characters rank by the first of these that has them, and then by code point.
const tiers: List<Span> = [
  Span { first: 'a', last: 'z' },
  Span { first: 'A', last: 'Z' },
  Span { first: '0', last: '9' },
  Span { first: '!', last: '~' },
  Span.only(' '),
]

// Returns -1, 0 or 1, as the first string comes before, with or after the second.
pub fn compare(left: Str, right: Str) -> Int {
  (a, b) = (ranks(left), ranks(right))
  if a < b { -1 } else if a == b { 0 } else { 1 }
}

fn ranks(text: Str) -> List<Int> { text.char_list().map(char => rank(char)) }

fn rank(char: Char) -> Int {
  tier = tiers.find_where(span => span.first <= Int(char) <= span.last) else tiers.size
  tier * (last_code + 1) + Int(char)
}

// Returns, in order, the characters that could be the first of their kind, where two are of one
// kind if each of the sets has both or neither.
pub fn landmarks(sets: [CharSet]) -> List<Char> {
  var codes = Set.of([0])
  for span in sets.flat_map(set => set.spans) + tiers + [surrogates] {
    codes.extend([span.first, span.last + 1])
  }

  codes.keys().filter_map(code => Char.of(u32(code))).sorted_by(char => rank(char))
}
