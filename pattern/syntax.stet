// A pattern as a tree. Only whether it matches is ever asked, so the tree has no groups, and
// doesn't tell a lazy repeat from a greedy one.

import ./chars { CharSet, Span }

// The most characters and classes that a pattern may have once its repeats are written out.
pub const max_written_size = 10_000

// The places in a string where something matches without taking a character. That's all there is
// to `^` and `$`. What matches so inside a string also does at its ends.
pub data Empty { inside: Bool, at_start: Bool, at_end: Bool, alone: Bool }

const anywhere = Empty { inside: true, at_start: true, at_end: true, alone: true }
const nowhere = Empty { inside: false, at_start: false, at_end: false, alone: false }

fn Empty.combined(self, other: Empty, combine: fn(Bool, Bool) -> Bool) -> Empty {
  Empty {
    inside: combine(@inside, other.inside),
    at_start: combine(@at_start, other.at_start),
    at_end: combine(@at_end, other.at_end),
    alone: combine(@alone, other.alone),
  }
}

// Parts that take no characters are merged, so that `size` bounds the work of writing a node out.
pub type Node {
  pub readonly form: Form,
  pub readonly empty: Empty,
  pub readonly size: Size,  // As written out. It stops counting just past `max_written_size`.
}

pub type Form =
  | blank  // It takes no characters.
  | one_of(Frozen<CharSet>)
  | sequence(List<Node>)
  | choice(List<Node>)
  | repeat(Frozen<Node>, Counts)

pub data Counts { least: Size, most: Size? = none }

pub fn Node.start() -> Node { blank(Empty { ..nowhere, at_start: true, alone: true }) }

pub fn Node.end() -> Node { blank(Empty { ..nowhere, at_end: true, alone: true }) }

pub fn Node.one_of(take chars: CharSet) -> Node {
  Node { form: :one_of(Frozen.of(chars)), empty: nowhere, size: 1 }
}

pub fn Node.code(code: Int) -> Node { Node.one_of(CharSet.of([Span.only(code)])) }

pub fn Node.sequence(take parts: List<Node>) -> Node {
  var kept = List<Node>(), empty = anywhere
  for part in take parts {
    empty = empty.combined(part.empty, (a, b) => a and b)
    if part.size == 0 and edit kept.last() is some(last) and last.size == 0 {
      last.empty = last.empty.combined(part.empty, (a, b) => a and b)
    } else {
      kept.push(part)
    }
  }

  size = capped(kept.sum(part => part.size))
  if size == 0 { blank(empty) } else { Node { form: :sequence(kept), empty, size } }
}

pub fn Node.choice(take options: List<Node>) -> Node {
  var kept = List<Node>(), empty = nowhere
  for option in take options {
    empty = empty.combined(option.empty, (a, b) => a or b)
    if option.size > 0 { kept.push(option) }
  }

  size = capped(kept.sum(option => option.size))
  if size == 0 { blank(empty) } else { Node { form: :choice(kept), empty, size } }
}

pub fn Node.repeated(take self, counts: Counts) -> Node {
  // If it can always match nothing, so can the repeats that it has to have.
  least = if @empty.inside { 0 } else { counts.least }
  empty = if least == 0 { anywhere } else { @empty }
  size = capped(@size * capped(counts.most else max(least, 1)))
  if size == 0 { return blank(empty) }
  Node { form: :repeat(Frozen.of(self), Counts { least, most: counts.most }), empty, size }
}

fn blank(empty: Empty) -> Node { Node { form: :blank, empty, size: 0 } }

fn capped(size: Size) -> Size { min(size, max_written_size + 1) }
