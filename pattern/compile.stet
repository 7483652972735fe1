// Turns a pattern's tree into its automaton.
//
// It works from right to left, so each part is built knowing what may follow it. That settles `^`
// and `$` here, and leaves out every step from which no match could be finished.

import ./automaton { Pattern, State, StateId, Step, matched }
import ./chars { CharSet }
import ./syntax { Counts, Node }

pub fn compile(node: Node) -> Pattern {
  anything = Frozen.of(CharSet.except([]))
  var builder = Builder { states: [:step(Step { chars: anything, may_end: true, next: matched })] }
  if node.empty.at_start or node.empty.at_end { return Pattern(builder.states, matched, true, []) }

  entry = builder.enter(node, Follow { more: matched, may_end: true })
  var start = entry.at_start

  // A match that needn't begin at the start may come after any characters.
  if entry.later is some(later) {
    skipped = builder.add(:fork([]))
    skip = builder.add(:step(Step { chars: anything, may_end: false, next: skipped }))
    builder.states[skipped] = :fork([later, skip])
    start = builder.either(start, skip)
  }

  var sets = Set<CharSet>()
  gather_sets(node, edit sets)
  Pattern(builder.states, start, node.empty.alone, sets.keys())
}

fn gather_sets(node: Node, edit sets: Set<CharSet>) {
  match node.form {
    :blank => {}
    :one_of(chars) => _ = sets.add(chars)
    :sequence(parts) | :choice(parts) => for part in parts { gather_sets(part, edit sets) }
    :repeat(body, _) => gather_sets(body, edit sets)
  }
}

// The states at which a part takes its first character, by where in the string that character is.
data Entry { at_start: StateId? = none, later: StateId? = none }

// What may come after a character.
data Follow { more: StateId?, may_end: Bool }

// The last few parts of a sequence: how to enter them, and what may follow the part before them.
data Tail { entry: Entry = Entry {}, follow: Follow }

type Builder { states: List<State> }

// Builds the matches of a node that have at least one character.
// allow(may-not-terminate): the parser limits how deep a tree is.
fn Builder.enter(edit self, node: Node, follow: Follow) -> Entry {
  if follow.more is none and not follow.may_end { return Entry {} }

  match node.form {
    :blank => Entry {}
    :one_of(chars) => {
      if chars.spans.is_empty() { return Entry {} }
      id = @add(:step(Step { chars, may_end: follow.may_end, next: follow.more }))
      Entry { at_start: id, later: id }
    }
    :sequence(parts) => {
      var tail = Tail { follow }
      for part in reverse parts { tail = @prepend(part, tail) }
      tail.entry
    }
    :choice(options) => {
      entries = options.map(option => @enter(option, follow))
      Entry {
        at_start: @any_of(entries.filter_map(entry => entry.at_start)),
        later: @any_of(entries.filter_map(entry => entry.later)),
      }
    }
    :repeat(body, counts) => @repeat(body, counts, follow)
  }
}

fn Builder.prepend(edit self, node: Node, tail: Tail) -> Tail {
  own = @enter(node, tail.follow)
  Tail {
    entry: Entry {
      at_start: @either(own.at_start, if node.empty.at_start { tail.entry.at_start } else { none }),
      later: @either(own.later, if node.empty.inside { tail.entry.later } else { none }),
    },
    follow: Follow {
      more: @either(own.later, if node.empty.inside { tail.follow.more } else { none }),
      may_end: node.empty.at_end and tail.follow.may_end,
    },
  }
}

// A repeat that's optional is never entered only to match nothing, since it may as well be left
// out.
fn Builder.repeat(edit self, body: Node, counts: Counts, follow: Follow) -> Entry {
  var tail = Tail { follow }, required = counts.least
  if counts.most is some(most) {
    for _ in counts.least..most {
      entry = @enter(body, tail.follow)
      tail = Tail { entry, follow: Follow { ..follow, more: @either(entry.later, follow.more) } }
    }
  } else {
    // The loop is also the last of the repeats that are required, so that nested ones don't double.
    again = @add(:fork([]))
    entry = @enter(body, Follow { ..follow, more: again })
    @states[again] = :fork([entry.later, follow.more].filter_map(id => id))
    if required == 0 { return entry }
    tail = Tail {
      entry,
      follow: Follow { more: entry.later, may_end: body.empty.at_end and follow.may_end },
    }

    required -= 1
  }

  for _ in 0..required { tail = @prepend(body, tail) }
  tail.entry
}

fn Builder.either(edit self, a: StateId?, b: StateId?) -> StateId? {
  if a is some(left) and b is some(right) { @add(:fork([left, right])) } else { a else b }
}

fn Builder.any_of(edit self, take ids: List<StateId>) -> StateId? {
  if ids.size > 1 { @add(:fork(ids)) } else { try ids.first() }
}

fn Builder.add(edit self, take state: State) -> StateId {
  @states.push(state)
  @states.size - 1
}
