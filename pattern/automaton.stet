// A pattern as an automaton that reads a whole string. Matching follows all of its paths at once,
// so it takes at most the string's length times the count of states.

import graph { Graph }
import ../schema/meaning
import ./chars { CharSet }

// The position of a state in its pattern's list.
pub type StateId = Size

pub type State =
  | step(Step)
  | fork(List<StateId>)  // Goes on to any of these, without taking a character.

// Takes one character.
pub data Step {
  chars: Frozen<CharSet>,
  may_end: Bool,   // Whether the string is a match if that was its last character.
  next: StateId?,  // Where to go on if it wasn't.
}

// Once a match has been found, the first state takes whatever is left of the string.
pub const matched: StateId = 0

// A fork ranks above the states that it goes on to, so a path can't go around without a step.
pub type Pattern {
  pub readonly states: List<State>,
  pub readonly ranks: List<Size>,
  pub readonly start: StateId?,  // It's none if no string but the empty one could match.
  pub readonly matches_empty: Bool,
  pub readonly sets: List<CharSet>,  // Each set of characters that its steps tell from the others.
  // The most characters that a match can take from each state on, if there's a most.
  pub readonly most_left: List<Size?>,
  fewest_left: List<Size?>,    // The fewest that it can.
  pub readonly horizon: Size,  // No count in those two lists is greater.
}
  where ranks.size == states.size and every id, state in states {
    if state is :fork(targets) {
      every target in targets { target < ranks.size and ranks[target] < ranks[id] }
    }
  }

// A match has to be possible from each step.
pub fn Pattern.new(
  take states: List<State>,
  start: StateId?,
  matches_empty: Bool,
  take sets: List<CharSet>,
) -> Pattern {
  forks = Graph.of(states, (edit edges, state) => {
    if state is :fork(targets) {
      for target in targets { edges.add(target) }
    }
  })

  order = forks.reverse_toposort() catch _ { panic("each loop in a pattern has a step") }
  var ranks: List<Size> = List.filled(states.size, 0)
  for rank, id in order { ranks[id] = rank }
  most_left = measure_most_left(states, start)
  fewest_left = measure_fewest_left(states)
  horizon = (most_left + fewest_left).filter_map(count => count).max() else 0
  Pattern { states, ranks, start, matches_empty, sets, most_left, fewest_left, horizon }
}

// A state is measured after those that it goes on to, so one that's still unmeasured is on a loop.
fn measure_most_left(states: [State], start: StateId?) -> List<Size?> {
  var most_left = List<Size?>.filled(states.size, none)
  paths = Graph.of(states, (edit edges, state) => match state {
    :step(step) => if step.next is some(next) { edges.add(next) }
    :fork(targets) => for target in targets { edges.add(target) }
  })

  // allow(slow-guard): the list that's checked has one item.
  for id in paths.postorder([start else return most_left]) {
    onward = paths.successors(id)
    if onward.any(next => most_left[next] is none) { continue }
    furthest = onward.filter_map(next => most_left[next]).max() else 0
    most_left[id] = if states[id] is :step(_) { furthest + 1 } else { furthest }
  }

  most_left
}

// Only a loop goes on to a later state, so this takes few rounds.
fn measure_fewest_left(states: [State]) -> List<Size?> {
  var fewest_left = List<Size?>.filled(states.size, none)
  loop {
    var has_changed = false
    for id, state in states {
      fewest: Size? = match state {
        :step(step) if step.may_end => 1
        :step(Step { next: some(next), .. }) => fewest_left[next].map(rest => rest + 1)
        :step(_) => none
        :fork(targets) => targets.filter_map(target => fewest_left[target]).min()
      }

      if replace(edit fewest_left[id], fewest) != fewest { has_changed = true }
    }

    if not has_changed { return fewest_left }
  }
}

// Whether a count of characters is neither too few nor too many to finish a match from a state.
pub fn Pattern.may_end_in(self, id: StateId, count: Int) -> Bool {
  @fewest_left[id] is some(fewest) and fewest <= count <= (@most_left[id] else count)
}

// Returns the length of the longest match, or none if there are ever longer ones, or none at all.
pub fn Pattern.longest(self) -> Size? {
  if @start is some(start) { @most_left[start] } else if @matches_empty { 0 } else { none }
}

// Says whether a string matches, and counts its visits to characters and states.
pub fn Pattern.matches(self, text: [Char], edit visits: Size) -> Bool {
  claim result == meaning.matches(self, text)
  claim terminates

  visits += text.size
  if text.is_empty() { return @matches_empty }

  var current = StateSet(self), following = StateSet(self), is_match = false
  current.add(@start else return false)
  for at, char in text {
    invariant following.members == []
    invariant meaning.matches(self, text)
      == if at < text.size { @leads(current.members, text[at..]) } else { is_match }

    @follow_forks(edit current)
    visits += current.members.size
    if current.has(matched) { return true }
    if current.members.is_empty() { return false }

    is_match = @advance(current.members, char, edit following)
    proof @takes_a_step(current.members, text[at..])
    proof @goes_on(current.members, text[at..], following.members)
    swap(edit current, edit following)
    following.clear()
  }

  is_match
}

// Whether a path from one of these states takes all of the text.
pub spec fn Pattern.leads(self, ids: [StateId], text: [Char]) -> Bool {
  any id in ids { meaning.has_path(self, id, text) }
}

pub spec fn Pattern.is_closed(self, ids: [StateId], forks: [StateId]) -> Bool {
  every id in forks {
    if @states.get(id) is some(:fork(targets)) {
      every target in targets { ids.has(target) }
    }
  }
}

// Once the forks have been followed, only the steps need to be looked at.
proof fn Pattern.takes_a_step(self, ids: [StateId], text: [Char]) {
  require @is_closed(ids, ids) and not ids.has(matched)
  claim if @leads(ids, text) {
    any id in ids {
      @states.get(id) is some(:step(_)) and meaning.has_path(self, id, text)
    }
  }

  prove every id in ids {
    if meaning.has_path(self, id, text) {
      any step in ids {
        @states.get(step) is some(:step(_)) and meaning.has_path(self, step, text)
      }
    }
  } by {
    @reaches_a_step(ids, id, text)
  }
}

// A path from a step goes on from where that step leads.
proof fn Pattern.goes_on(self, ids: [StateId], text: [Char], following: [StateId]) {
  require text.size > 0 and not ids.has(matched)
  require every next: StateId {
    following.has(next) == any id in ids { @taken(id, text[0]) is some(step) and step.next == next }
  }

  claim if text.size > 1 {
    @leads(following, text[1..]) == any id in ids {
      @states.get(id) is some(:step(_)) and meaning.has_path(self, id, text)
    }
  }
}

proof fn Pattern.reaches_a_step(self, ids: [StateId], id: StateId, text: [Char]) {
  require @is_closed(ids, ids) and not ids.has(matched) and ids.has(id)
  claim if meaning.has_path(self, id, text) {
    any step in ids {
      @states.get(step) is some(:step(_)) and meaning.has_path(self, step, text)
    }
  }

  decreases @ranks.get(id) else 0

  if @states.get(id) is some(:fork(targets))
      and targets.first_where(target => meaning.has_path(self, target, text)) is some(next) {
    @reaches_a_step(ids, next, text)
  }
}

// Adds all the states that the set's forks lead to.
pub fn Pattern.follow_forks(self, edit set: StateSet) {
  claim @is_closed(set.members, set.members)
  claim every text: List<Char> { @leads(set.members, text) == @leads((old set).members, text) }
  claim terminates

  var index = 0
  while index < set.members.size {
    decreases set.absent_count() + set.members.size - index

    if @states[set.members[index]] is :fork(targets) {
      for target in targets { set.add(target) }
    }

    index += 1
  }
}

// Takes each step that has the character, and adds where it goes on to. Returns whether the string
// may end there.
pub fn Pattern.advance(self, ids: [StateId], char: Char, edit following: StateSet) -> Bool {
  claim result == any id in ids { @taken(id, char) is some(step) and step.may_end }
  claim every next: StateId {
    following.members.has(next)
      == ((old following).members.has(next)
        or any id in ids { @taken(id, char) is some(step) and step.next == next })
  }

  var may_end = false
  for id in ids {
    if @states[id] is :step(step) and step.chars.has(char) {
      if step.may_end { may_end = true }
      if step.next is some(next) { following.add(next) }
    }
  }

  may_end
}

pub spec fn Pattern.taken(self, id: StateId, char: Char) -> Step? {
  if @states.get(id) is some(:step(step)) and meaning.is_among(char, step.chars) {
    step
  } else {
    none
  }
}

// Some of a pattern's states. It's several times as fast as a Set.
pub type StateSet { pub readonly members: List<StateId> = [], is_member: List<Bool> }
  claim every id in @members { id < @is_member.size and @is_member[id] }
  claim every id, is_member in @is_member {
    if is_member { @members.has(id) }
  }

pub fn StateSet.new(pattern: Pattern) -> StateSet {
  StateSet { is_member: List.filled(pattern.states.size, false) }
}

pub spec fn StateSet.absent_count(self) -> Int { @is_member.count(is_member => not is_member) }

pub fn StateSet.has(self, id: StateId) -> Bool {
  claim result == @members.has(id)

  @is_member[id]
}

pub fn StateSet.add(edit self, id: StateId) {
  claim @members == if (old @members).has(id) { old @members } else { old @members + [id] }
  claim @absent_count() + @members.size == (old self).absent_count() + (old @members).size

  if @is_member[id] { return }
  @is_member[id] = true
  @members.push(id)
}

pub fn StateSet.clear(edit self) {
  claim @members == []

  for id in @members { @is_member[id] = false }
  @members.clear()
}
