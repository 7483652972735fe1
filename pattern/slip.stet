// The small mistakes that turn a match into a string that only just misses its pattern.

import ./automaton { Pattern, StateSet, Step }

pub table Slip | wording: Str {
  changed      | "a character changed"
  dropped      | "its last character dropped"
  doubled      | "its last character doubled"
}

// For a string that doesn't match, returns a match that the slip turns into it, if there is one.
pub fn find_origin(slip: Slip, pattern: Pattern, text: [Char], edit visits: Size) -> List<Char>? {
  match slip {
    :changed => with_one_mended(pattern, text, edit visits)
    :dropped => with_one_more(pattern, text, edit visits)
    :doubled => {
      [.., before, last] = text else return none
      origin = text[..text.size - 1]
      if before == last and pattern.matches(origin, edit visits) { copy origin } else { none }
    }
  }
}

fn with_one_more(pattern: Pattern, text: [Char], edit visits: Size) -> List<Char>? {
  var current = StateSet(pattern), following = StateSet(pattern)
  current.add(try pattern.start)
  pattern.follow_forks(edit current)
  for char in text {
    move_on(pattern, char, edit current, edit following, edit visits)
  }

  for id in current.members {
    if pattern.states[id] is :step(step) and step.may_end { return text + [some_char(step)] }
  }

  none
}

// Puts another character at one position.
data Mend { at: Size = 0, char: Char = 'a' }

// Follows the paths that take the text as it is, and beside them, those that have needed one mend.
fn with_one_mended(pattern: Pattern, text: [Char], edit visits: Size) -> List<Char>? {
  var intact = StateSet(pattern), mended = StateSet(pattern), following = StateSet(pattern)

  // One that leads to each state in `mended`.
  var mends = List.filled(pattern.states.size, Mend {})
  visits += mends.size
  intact.add(try pattern.start)
  pattern.follow_forks(edit intact)
  for at, char in text {
    var taken = List<(read Step, Mend)>()
    for id in mended.members {
      match pattern.states[id] {
        :fork(targets) => for target in targets { mends[target] = mends[id] }
        :step(step) => if step.chars.has(char) { taken.push((step, mends[id])) }
      }
    }

    for id in intact.members {
      if pattern.states[id] is :step(step) {
        taken.push((step, Mend { at, char: some_char(step) }))
      }
    }

    visits += mended.members.size + taken.size
    mended.clear()
    for (step, mend) in taken {
      if at == text.size - 1 and step.may_end {
        return text[..mend.at] + [mend.char] + text[mend.at + 1..]
      }

      next = step.next else continue
      mended.add(next)
      mends[next] = mend
    }

    pattern.follow_forks(edit mended)
    move_on(pattern, char, edit intact, edit following, edit visits)
  }

  none
}

fn move_on(
  pattern: Pattern,
  char: Char,
  edit current: StateSet,
  edit spare: StateSet,
  edit visits: Size,
) {
  visits += 1 + current.members.size
  _ = pattern.advance(current.members, char, edit spare)
  swap(edit current, edit spare)
  spare.clear()
  pattern.follow_forks(edit current)
}

fn some_char(step: Step) -> Char {
  Char.of(u32(step.chars.spans[0].first)) else panic("a set has no surrogates")
}
