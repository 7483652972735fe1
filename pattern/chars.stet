// Sets of characters.

import ../schema/meaning

// The code points from `first` to `last`.
pub data Span { first: Int, last: Int } where first <= last

pub fn Span.only(code: Int) -> Span { Span { first: code, last: code } }

pub const last_code = 0x10_ffff
pub const surrogates = Span { first: 0xd800, last: 0xdfff }

// The spans are in order and apart. They have no surrogate, since no document can hold one.
pub type CharSet { pub readonly spans: List<Span> }
  claim is_ordered(@spans)

spec fn is_ordered(spans: [Span]) -> Bool {
  every index, span in spans {
    every earlier in spans[..index] { earlier.last < span.first }
  }
}

pub fn CharSet.of(spans: [Span]) -> CharSet { CharSet.except(gaps_in(spans)) }

pub fn CharSet.except(spans: [Span]) -> CharSet { CharSet { spans: gaps_in(spans + [surrogates]) } }

pub fn CharSet.has(self, char: Char) -> Bool {
  claim result == meaning.is_among(char, self)

  index = @spans.partition_point(span => span.last < Int(char))
  index < @spans.size and @spans[index].first <= Int(char)
}

// Returns the code points that none of the spans has, in order.
fn gaps_in(spans: [Span]) -> List<Span> {
  claim is_ordered(result)

  var gaps = List<Span>(), next = 0
  for span in spans.sorted_by(span => span.first) {
    invariant is_ordered(gaps) and every gap in gaps { gap.last < next }

    if span.first > next { gaps.push(Span { first: next, last: span.first - 1 }) }
    next = max(next, span.last + 1)
  }

  if next <= last_code { gaps.push(Span { first: next, last: last_code }) }
  gaps
}
