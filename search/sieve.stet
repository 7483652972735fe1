// Follows several patterns along a string that's being built. It has to match some and miss others.

import ../pattern/automaton { Pattern, StateId, StateSet, matched }
import ./table { GaveUp, Table }

pub data Test { pattern: Frozen<Pattern>, must_match: Bool }

// Stands for all the strings that bring each pattern to the same states.
pub type Stage = Size

// There can be exponentially many stages, so each is only made when a search comes to it.
pub type Sieve {
  tests: List<Test>,
  scratch: List<StateSet>,  // An empty set for each test.
  stages: List<Frozen<List<Progress>>> = [],
  known: Map<Frozen<List<Progress>>, Stage> = Map(),
  moves: Map<(Stage, Char), Stage?> = Map(),
}

// Where one pattern is after a string. Its steps are in order.
data Progress { steps: List<StateId>, is_match: Bool }

pub fn Sieve.new(take tests: List<Test>) -> Sieve {
  scratch = tests.map(test => StateSet(test.pattern))
  Sieve { tests, scratch }
}

// Returns the stage of the empty string, or none if it's plain that no string can pass.
pub fn Sieve.start(edit self, edit table: Table) -> Stage? fails GaveUp {
  var stage = List<Progress>()
  for index, test in @tests {
    if test.pattern.start is some(start) { @scratch[index].add(start) }
    stage.push(try settle(test, edit @scratch[index], test.pattern.matches_empty, edit table))
  }

  @number(stage)
}

// Returns the stage after one more character, or none if it's plain that no string can pass now.
pub fn Sieve.after(edit self, stage: Stage, char: Char, edit table: Table) -> Stage? fails GaveUp {
  if @moves.get((stage, char)) is some(known) { return known }
  next = @move(stage, char, edit table)
  @moves[(stage, char)] = next
  next
}

fn Sieve.move(edit self, stage: Stage, char: Char, edit table: Table) -> Stage? fails GaveUp {
  var next = List<Progress>()
  for index, test in @tests {
    steps = @stages[stage][index].steps
    table.spend_visits(steps.size)
    is_match = test.pattern.advance(steps, char, edit @scratch[index])
    next.push(try settle(test, edit @scratch[index], is_match, edit table))
  }

  @number(next)
}

// Takes the states out of the set. Returns none if they show that the test has failed for good.
fn settle(test: Test, edit set: StateSet, is_match: Bool, edit table: Table) -> Progress?
    fails GaveUp {
  test.pattern.follow_forks(edit set)
  table.spend(4 + set.members.size / 4)  // This is for the memory that a stage keeps, too.
  is_matched_for_good = is_match and set.has(matched)
  var steps: List<StateId> = if is_matched_for_good {
    [matched]
  } else {
    set.members.filter(id => test.pattern.states[id] is :step(_))
  }

  set.clear()
  steps.sort()
  has_failed = if test.must_match { steps.is_empty() and not is_match } else { is_matched_for_good }
  if has_failed { none } else { Progress { steps, is_match } }
}

fn Sieve.number(edit self, take progress: List<Progress>) -> Stage {
  shared = Frozen.of(progress)
  if @known.get(shared) is some(stage) { return stage }
  @known[shared] = @stages.size
  @stages.push(shared)
  @stages.size - 1
}

// Whether a string that ends at this stage passes every test.
pub fn Sieve.passes(self, stage: Stage, edit table: Table) -> Bool fails GaveUp {
  table.spend_visits(@tests.size)
  for index, test in @tests {
    if @stages[stage][index].is_match != test.must_match { return false }
  }

  true
}

// Whether each pattern that has to match could do so with just this many more characters.
pub fn Sieve.may_pass_in(self, stage: Stage, count: Int, edit table: Table) -> Bool fails GaveUp {
  if count == 0 { return @passes(stage, edit table) }
  for index, test in @tests {
    if not test.must_match { continue }
    steps = @stages[stage][index].steps
    table.spend_visits(steps.size)
    if not steps.any(id => test.pattern.may_end_in(id, count)) { return false }
  }

  true
}

// Returns a count past which `may_pass_in` says the same of all counts.
pub fn Sieve.horizon(self) -> Size {
  @tests.filter(test => test.must_match).map(test => test.pattern.horizon).max() else 0
}

// Whether any more characters that pass after `other` would plainly pass after `stage` too.
pub fn Sieve.covers(self, stage: Stage, other: Stage, edit table: Table) -> Bool fails GaveUp {
  if stage == other { return true }
  for index, test in @tests {
    (wide, narrow) = if test.must_match { (stage, other) } else { (other, stage) }
    if not @stages[wide][index].includes(@stages[narrow][index], edit table) { return false }
  }

  true
}

fn Progress.includes(self, other: Progress, edit table: Table) -> Bool fails GaveUp {
  table.spend_visits(1)
  if other.steps.size > @steps.size or other.is_match and not @is_match { return false }

  table.spend_visits(@steps.size)
  var found: Size = 0
  for id in @steps {
    if other.steps.get(found) == id { found += 1 }
  }

  found == other.steps.size
}
