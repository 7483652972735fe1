// A pattern as an automaton that reads a whole string. Matching follows all of its paths at once,
// so it takes at most the string's length times the count of states.

import graph { Graph }
import ./chars { CharSet }

// The position of a state in its pattern's list.
pub type StateId = Size

pub type State =
  | step(Step)
  | fork(List<StateId>)  // Goes on to any of these, without taking a character.

// Takes one character.
pub data Step {
  chars: Frozen<CharSet>,
  may_end: Bool,   // Whether the string is a match if that was its last character.
  next: StateId?,  // Where to go on if it wasn't.
}

// Once a match has been found, the first state takes whatever is left of the string.
pub const matched: StateId = 0

// A fork ranks above the states that it goes on to, so a path can't go around without a step.
pub type Pattern {
  pub readonly states: List<State>,
  pub readonly ranks: List<Size>,
  pub readonly start: StateId?,  // It's none if no string but the empty one could match.
  pub readonly matches_empty: Bool,
  pub readonly sets: List<CharSet>,  // Each set of characters that its steps tell from the others.
  // The most characters that a match can take from each state on, if there's a most.
  pub readonly reaches: List<Size?>,
}
  where ranks.size == states.size and every id, state in states {
    if state is :fork(targets) {
      every target in targets { target < ranks.size and ranks[target] < ranks[id] }
    }
  }

// A match has to be possible from each step.
pub fn Pattern.new(
  take states: List<State>,
  start: StateId?,
  matches_empty: Bool,
  take sets: List<CharSet>,
) -> Pattern {
  forks = Graph.of(states, (edit edges, state) => {
    if state is :fork(targets) {
      for target in targets { edges.add(target) }
    }
  })

  order = forks.reverse_toposort() catch _ { panic("each loop in a pattern has a step") }
  var ranks: List<Size> = List.filled(states.size, 0)
  for rank, id in order { ranks[id] = rank }
  reaches = measure_reaches(states, start)
  Pattern { states, ranks, start, matches_empty, sets, reaches }
}

// A state is measured after those that it goes on to, so one that's still unmeasured is on a loop.
fn measure_reaches(states: [State], start: StateId?) -> List<Size?> {
  var reaches = List<Size?>.filled(states.size, none)
  paths = Graph.of(states, (edit edges, state) => match state {
    :step(step) => if step.next is some(next) { edges.add(next) }
    :fork(targets) => for target in targets { edges.add(target) }
  })

  // allow(slow-guard): the list that's checked has one item.
  for id in paths.postorder([start else return reaches]) {
    onward = paths.successors(id)
    if onward.any(next => reaches[next] is none) { continue }
    furthest = onward.filter_map(next => reaches[next]).max() else 0
    reaches[id] = if states[id] is :step(_) { furthest + 1 } else { furthest }
  }

  reaches
}

// Returns the length of the longest match, or none if there are ever longer ones, or none at all.
pub fn Pattern.longest(self) -> Size? {
  if @start is some(start) { @reaches[start] } else if @matches_empty { 0 } else { none }
}

// Says whether a string matches, and counts its visits to characters and states.
pub fn Pattern.matches(self, text: [Char], edit visits: Size) -> Bool {
  visits += text.size
  if text.is_empty() { return @matches_empty }

  var current = StateSet(self), following = StateSet(self), is_match = false
  current.add(@start else return false)
  for char in text {
    @follow_forks(edit current)
    visits += current.members.size
    if current.has(matched) { return true }
    if current.members.is_empty() { return false }

    is_match = @advance(current.members, char, edit following)
    swap(edit current, edit following)
    following.clear()
  }

  is_match
}

// Adds all the states that the set's forks lead to.
pub fn Pattern.follow_forks(self, edit set: StateSet) {
  var index = 0
  while index < set.members.size {
    if @states[set.members[index]] is :fork(targets) {
      for target in targets { set.add(target) }
    }

    index += 1
  }
}

// Takes each step that has the character, and adds where it goes on to. Returns whether the string
// may end there.
pub fn Pattern.advance(self, ids: [StateId], char: Char, edit following: StateSet) -> Bool {
  var may_end = false
  for id in ids {
    if @states[id] is :step(step) and step.chars.has(char) {
      if step.may_end { may_end = true }
      if step.next is some(next) { following.add(next) }
    }
  }

  may_end
}

// Some of a pattern's states. It's several times as fast as a Set.
pub type StateSet { pub readonly members: List<StateId> = [], is_member: List<Bool> }

pub fn StateSet.new(pattern: Pattern) -> StateSet {
  StateSet { is_member: List.filled(pattern.states.size, false) }
}

pub fn StateSet.has(self, id: StateId) -> Bool { @is_member[id] }

pub fn StateSet.add(edit self, id: StateId) {
  if @is_member[id] { return }
  @is_member[id] = true
  @members.push(id)
}

pub fn StateSet.clear(edit self) {
  for id in @members { @is_member[id] = false }
  @members.clear()
}
