// Builds the strings that pass a sieve and that match one pattern, or are a slip away from a match.
//
// Each length has a layer of prefixes in dictionary order. A prefix keeps only the paths through
// the pattern on which no earlier one does as well, so a layer stays small, and the first prefix
// that can be finished makes the first string of its length. Each layer depends only on the one
// before, so once a layer comes back, every greater length is known too.

import ../pattern/automaton { Pattern, StateId, Step }
import ../pattern/slip { Slip }
import ./length { Length }
import ./sieve { Sieve, Stage }
import ./table { GaveUp, Table, visits_per_lookup }
import ./trail { Finish, Level, Link, Trail }

pub data Walk {
  pattern: Frozen<Pattern>,
  slip: Slip?,           // With one, the sieve has to rule out the pattern's own matches.
  alphabet: List<Char>,  // The first character of each kind that matters, in order.
  least: Length,         // No shorter string will do,
  most: Length,          // and no longer one.
  wanted: Length,        // The walk ends at the first string that's at least this long.
  // If layers are cut to their first few prefixes, a string that's found is still the first of its
  // length. But finding none shows nothing.
  width: Size? = none,
}

data Prefix { paths: List<Path>, stage: Stage }

// Where a prefix has got to in the pattern, and whether that took a changed character.
data Path { state: StateId, is_changed: Bool = false }

// How many characters are added to a prefix to finish it.
fn Walk.ending_size(self) -> Size {
  match @slip {
    some(:dropped) => 0
    none | some(:changed) => 1
    some(:doubled) => 2
  }
}

// Returns the length of the longest string that the pattern leads to, if there's a longest.
fn Walk.longest(self) -> Int? { (try @pattern.longest()) + @ending_size() - 1 }

// Returns the best length that a string could have for all that's known without a walk, unless
// that's 0 or endless.
pub fn Walk.best_length(self) -> Int? {
  best = if @longest() is some(longest) { min(@wanted, Length(longest)) } else { @wanted }
  if best >= @least and best > Length(0) { best.count() } else { none }
}

pub fn Walk.run(self, edit sieve: Sieve, edit table: Table) -> Trail fails GaveUp {
  var trail = Trail { ending_size: @ending_size() }
  stage = sieve.start(edit table) else return trail
  trail.has_empty = @pattern.matches_empty and sieve.passes(stage, edit table)
  if trail.has_empty and @wanted == Length(0) { return trail }

  var visited = Visited {}, layer = List<Prefix>()
  start = Path { state: @pattern.start else return trail }
  paths = @spread([start], stage, 0, sieve, edit visited, edit table)
  layer.push(Prefix { paths, stage })

  // A layer is kept to compare with at each power of two, which finds a cycle of any size.
  var kept = List<Prefix>(), kept_depth: Size = 0
  while not layer.is_empty() and Length(trail.levels.size + @ending_size()) <= @most {
    depth = trail.levels.size
    length = Length(depth + @ending_size())

    // Past the least length, a search for the shortest string needn't go anywhere twice.
    if length < @least or @wanted > @least {
      if layer == kept { return Trail { ..trail, cycle_start: kept_depth } }
      if depth >= 2 * kept_depth {
        kept = layer
        kept_depth = depth
      }

      visited = Visited {}
    }

    (level, next) = @extend(layer, depth, edit sieve, edit visited, edit table)
    is_done = level.finish is not none and length >= @wanted
    trail.levels.push(level)
    if is_done { break }
    layer = next
  }

  trail
}

// Adds each character to each prefix. Returns how that went, and the next layer.
fn Walk.extend(
  self,
  layer: [Prefix],
  depth: Size,
  edit sieve: Sieve,
  edit visited: Visited,
  edit table: Table,
) -> (Level, List<Prefix>) fails GaveUp {
  var level = Level {}, next = List<Prefix>(), onward = List<Path>()
  for parent, prefix in layer {
    if @slip == :dropped
        and level.finish is none
        and prefix.paths.any(path => @step(path).may_end)
        and sieve.passes(prefix.stage, edit table) {
      level.finish = Finish { parent, ending: [] }
    }

    table.spend_visits(prefix.paths.size * @alphabet.size)
    for char in @alphabet {
      may_end = @advance(prefix.paths, char, edit onward)
      if not may_end and onward.is_empty() { continue }

      table.spend_visits(visits_per_lookup)
      stage = sieve.after(prefix.stage, char, edit table) else continue
      if level.finish is none
          and may_end
          and @ending(char, stage, edit sieve, edit table) is some(ending) {
        level.finish = Finish { parent, ending }
      }

      if next.size == @width { continue }
      paths = @spread(onward, stage, depth + 1, sieve, edit visited, edit table)
      if paths.is_empty() { continue }
      table.spend(1)
      level.links.push(Link { parent, char })
      next.push(Prefix { paths, stage })
    }
  }

  (level, next)
}

// Given the last character of a match and the stage after it, returns an ending that passes.
fn Walk.ending(self, char: Char, stage: Stage, edit sieve: Sieve, edit table: Table) -> List<Char>?
    fails GaveUp {
  if @slip == :dropped { return none }
  last = if @slip == :doubled { try sieve.after(stage, char, edit table) } else { stage }
  if sieve.passes(last, edit table) { List.filled(@ending_size(), char) } else { none }
}

// Sets `onward` to where the paths go with a character. Returns whether the string may end there.
fn Walk.advance(self, paths: [Path], char: Char, edit onward: List<Path>) -> Bool {
  onward.clear()
  var may_end = false
  for path in paths {
    step = @step(path)
    fits = step.chars.has(char)
    if not fits and (@slip != :changed or path.is_changed) { continue }
    if step.may_end { may_end = true }
    if step.next is some(next) {
      onward.push(Path { state: next, is_changed: path.is_changed or not fits })
    }
  }

  may_end
}

fn Walk.step(self, path: Path) -> read Step {
  :step(step) = @pattern.states[path.state] else panic("a prefix's paths are past their forks")
  step
}

// Follows paths past their forks, and returns those that are worth going on with.
fn Walk.spread(
  self,
  starts: [Path],
  stage: Stage,
  depth: Size,
  sieve: Sieve,
  edit visited: Visited,
  edit table: Table,
) -> List<Path> fails GaveUp {
  var paths = List<Path>(), pending = copy starts
  while pending.pop() is some(path) {
    table.spend_visits(visits_per_lookup)
    if @falls_short(path, depth) or not visited.add(path, stage, sieve, edit table) { continue }
    match @pattern.states[path.state] {
      :step(_) => paths.push(path)
      :fork(targets) => for state in targets { pending.push(Path { ..path, state }) }
    }
  }

  paths.sort_by(path => (path.state, path.is_changed))
  paths
}

// This makes a layer depend on its depth, so it's only for a pattern whose layers can't come back.
fn Walk.falls_short(self, path: Path, depth: Size) -> Bool {
  @longest() is not none
    and @pattern.most_left[path.state] is some(most_left)
    and Length(depth + most_left + @ending_size() - 1) < @least
}

// The stages at which earlier prefixes came to each place. Only the latest few are compared with a
// new one in full, since comparing them all would take the square of their count.
data Visited { stages: Map<Path, List<Stage>> = Map(), older: Set<(Path, Stage)> = Set() }

const stages_compared = 16

// Returns false if an earlier prefix does as well from here.
fn Visited.add(edit self, path: Path, stage: Stage, sieve: Sieve, edit table: Table) -> Bool
    fails GaveUp {
  edit latest = @stages.get_or_insert(path, [])
  if latest.any(earlier => sieve.covers(earlier, stage, edit table)) { return false }
  if latest.size == stages_compared {
    if @older.has((path, stage)) { return false }
    @older.add((path, latest.remove(0)))
  }

  latest.push(stage)
  true
}
