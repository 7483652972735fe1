// Goes straight to the first string of one length that matches a pattern and passes a sieve.
//
// It takes the first character after which a match could still end at that length, and never goes
// back. So it's about as fast as matching, where a ./walk keeps every prefix that could matter. A
// string that it finds is the first, but finding none shows nothing.

import ../document/number { Number }
import ../pattern/automaton { Pattern, StateId, StateSet, matched }
import ./chosen { Chosen }
import ./sieve { Sieve, Stage }
import ./table { GaveUp, Table, visits_per_lookup }

pub data Beeline {
  pattern: Frozen<Pattern>,
  alphabet: List<Char>,  // The first character of each kind that matters, in order.
}

// Where a prefix has got to in the pattern and in the sieve.
data Position { steps: List<StateId>, stage: Stage }

pub fn Beeline.find(self, length: Int, edit sieve: Sieve, edit table: Table) -> Chosen?
    fails GaveUp {
  require length > 0

  var scratch = StateSet(@pattern)
  scratch.add(try @pattern.start)
  steps = @take_steps(edit scratch, length, edit table)
  var position = Position { steps, stage: try sieve.start(edit table) }
  var chars = List<Char>(), left = length
  is_built = table.buildable(Number(length)) is not none

  // With more characters than this to go, it doesn't matter how many, so the positions come to go
  // around a cycle. One is kept to compare with at each power of two, which finds any cycle.
  horizon = max(@pattern.horizon, sieve.horizon())
  var kept: Position? = none, kept_size: Size = 0
  while left > 0 {
    if left > horizon and position == kept {
      cycle = copy chars[kept_size..]
      repeats = (left - horizon - 1) / cycle.size
      left -= repeats * cycle.size
      if is_built {
        table.spend_visits(repeats * cycle.size)
        for _ in 0..repeats { chars.extend(cycle) }
      }
    }

    if chars.size >= 2 * kept_size {
      kept = position
      kept_size = chars.size
    }

    left -= 1
    (char, next) = try @first_move(position, left, edit scratch, edit sieve, edit table)
    chars.push(char)
    position = next
  }

  Chosen { length: Number(length), text: if is_built { Text.from_chars(chars) } else { none } }
}

// Returns the first character that could have `left` more after it, and where it leads.
fn Beeline.first_move(
  self,
  position: Position,
  left: Int,
  edit scratch: StateSet,
  edit sieve: Sieve,
  edit table: Table,
) -> (Char, Position)? fails GaveUp {
  for char in @alphabet {
    table.spend_visits(position.steps.size)
    may_end = @pattern.advance(position.steps, char, edit scratch)
    steps = @take_steps(edit scratch, left, edit table)
    may_match = if left == 0 { may_end } else { not steps.is_empty() }
    if not may_match { continue }

    table.spend_visits(visits_per_lookup)
    stage = sieve.after(position.stage, char, edit table) else continue
    if sieve.may_pass_in(stage, left, edit table) { return (char, Position { steps, stage }) }
  }

  none
}

// Empties the scratch set. Returns the steps that it led to and that could take `left` characters.
fn Beeline.take_steps(self, edit scratch: StateSet, left: Int, edit table: Table) -> List<StateId>
    fails GaveUp {
  @pattern.follow_forks(edit scratch)
  table.spend_visits(scratch.members.size)

  // Once a match has been found, no other path can do better.
  steps: List<StateId> = if scratch.has(matched) {
    [matched]
  } else {
    scratch.members.filter(id => @pattern.states[id] is :step(_) and @pattern.may_end_in(id, left))
  }

  scratch.clear()
  steps
}
