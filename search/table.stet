// The best value that's known for each goal, and the limits on finding them.
//
// A goal starts with no value, and is tried again whenever a goal that it looked up gets a better
// one. So a recursive type gets its value from a branch that ends, and a goal that still has none
// when nothing is left to try has no finite value at all.

import ../document/number { Number }
import ./goal { Found, Goal }

pub data Limits {
  // The size of the largest document to build, counting its values and its strings' characters.
  max_size: MaxSize = 100_000,
  // The work that one search may take, and an example takes a few. Some schemas would take years,
  // since alternatives can state any problem in logic.
  max_steps: Size = 10_000_000,
}

// A larger document couldn't be read back as JSON.
pub type MaxSize = Int where 1 <= it <= 100_000_000

pub data GaveUp {}

pub type Table {
  limits: Limits,
  settled: Map<Goal, Found?> = Map(),  // The final answers of earlier searches.
  round: Round = Round {},
  // Finding a value can be easy where showing that none is smaller isn't. Once a search has used
  // half its steps, it and all later ones take the first value that's as near to its limit as any.
  pub readonly is_hurried: Bool = false,
  may_hurry: Bool = true,
}

// The state of one search. It tries its entries in sweeps, each from the newest to the oldest.
type Round {
  steps: Size = 0,
  visits: Size = 0,  // Those that don't yet add up to a step.
  entries: List<Entry> = [],
  positions: Map<Goal, Size> = Map(),
  due: Heap<Size> = Heap(),       // The entries to try in this sweep,
  deferred: Heap<Size> = Heap(),  // and in the next.
  current: Size = 0,              // The entry that's being tried.
}

type Entry { goal: Goal, best: Found? = none, readers: Set<Size> = Set(), is_due: Bool = false }

pub fn Table.new(limits: Limits) -> Table { Table { limits } }

// Returns a table that knows nothing yet, for a search that's to leave this one as it is.
pub fn Table.fresh(self) -> Table { Table { limits: @limits, may_hurry: @may_hurry } }

// Returns what `search` finds. In a hurry it takes parts that aren't the smallest, so if they add
// up to too much, that shows nothing, and it's run again without hurrying.
pub fn Table.find_document(edit self, search: fn(edit Table) -> Found? fails GaveUp) -> Found?
    fails GaveUp {
  found = try search(edit self)
  if found.draft is not none or not @is_hurried { return found }

  var patient = Table { limits: @limits, may_hurry: false }
  search(edit patient)
}

// Returns the best value for a goal. `attempt` makes a value for a goal from those that `look_up`
// gives for its parts.
pub fn Table.solve(
  edit self,
  goal: Goal,
  attempt: fn(edit Table, Goal) -> Found? fails GaveUp,
) -> Found? fails GaveUp {
  if @settled.get(goal) is some(answer) { return answer }

  @round = Round {}
  first = @round.enter(goal)
  while @round.next() is some(next) {
    if attempt(edit self, next) is some(found) { @round.improve(found) }
  }

  // Where a lead goes depends on the search, so those answers can't be used by another.
  for entry in @round.entries {
    if entry.goal.lead() is none { @settled[entry.goal] = entry.best }
  }

  @round.entries[first].best
}

// Returns the best value so far for a part of the goal that's being tried.
pub fn Table.look_up(edit self, goal: Goal) -> Found? fails GaveUp {
  @spend(goal.demands.size + 1)
  if @settled.get(goal) is some(answer) { return answer }

  if not @round.positions.has(goal) { @round.schedule(@round.current) }
  position = @round.enter(goal)
  edit entry = @round.entries[position]
  entry.readers.add(@round.current)
  entry.best
}

// Whether the goal that's being tried has looked up a new one, and so will be tried again after it.
// Until then, each branch that needs the new goal is a dead end, and there can be very many.
pub fn Table.is_waiting(self) -> Bool { @round.entries[@round.current].is_due }

pub fn Table.spend(edit self, steps: Size) fails GaveUp {
  if steps > @limits.max_steps - @round.steps { fail GaveUp {} }
  @round.steps += steps
  if @may_hurry and @round.steps > @limits.max_steps / 2 { @is_hurried = true }
}

// Counts visits to the states of a pattern, which are much less work than a step.
pub fn Table.spend_visits(edit self, visits: Size) fails GaveUp {
  total = @round.visits + visits
  @round.visits = total % visits_per_step
  @spend(total / visits_per_step)
}

const visits_per_step = 32

// A look in a Map is as much work as this many visits.
pub const visits_per_lookup = 8

// Whether to go on looking among values that are, at best, as good as the candidate.
pub fn Table.is_worth_trying(self, candidate: Found, best: Found?) -> Bool {
  if @is_hurried and best is some(found) and found.is_as_usable_as(candidate) { return false }
  candidate.beats(best)
}

pub fn Table.has_room_for(self, size: Int) -> Bool { size <= @limits.max_size }

// Returns a count of characters or parts, or none if a value with that many would be too large.
pub fn Table.buildable(self, count: Number) -> Size? {
  whole = try count.to_int()
  if whole < @limits.max_size { Size(whole) } else { none }
}

fn Round.enter(edit self, goal: Goal) -> Size {
  if @positions.get(goal) is some(position) { return position }
  position = @entries.size
  @positions[goal] = position
  @entries.push(Entry { goal })
  @schedule(position)
  position
}

fn Round.schedule(edit self, position: Size) {
  if not replace(edit @entries[position].is_due, true) { @due.push(position, is_newer) }
}

fn Round.defer(edit self, position: Size) {
  if not replace(edit @entries[position].is_due, true) { @deferred.push(position, is_newer) }
}

fn Round.next(edit self) -> Goal? {
  if @due.peek() is none { swap(edit @due, edit @deferred) }
  @current = try @due.pop(is_newer)
  @entries[@current].is_due = false
  @entries[@current].goal
}

fn Round.improve(edit self, take found: Found) {
  if not found.beats(@entries[@current].best) { return }
  @entries[@current].best = found

  // A reader that this sweep has passed waits for the next. Otherwise, where many goals read each
  // other, all the newer ones would be tried again each time that an older one got its value.
  for reader in @entries[@current].readers.keys() {
    if reader < @current { @schedule(reader) } else { @defer(reader) }
  }
}

// Newer goals go first, so that an object is tried again once for all its members and not for each.
fn is_newer(a: Size, b: Size) -> Bool { a > b }
