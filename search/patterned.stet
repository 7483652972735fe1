// Chooses a string that patterns have a say in.

import ../document/number { Number }
import ../pattern/automaton { Pattern }
import ../pattern/chars { CharSet }
import ../pattern/compile { compile }
import ../pattern/order
import ../pattern/slip { Slip, find_origin }
import ../pattern/syntax { Node }
import ../schema/rules { Bound, Side }
import ./beeline { Beeline }
import ./chosen { Chosen }
import ./length { Length }
import ./range { Range }
import ./scalars { Strings }
import ./sieve { Sieve, Test }
import ./table { GaveUp, Table }
import ./walk { Walk }

// What patterns ask of a string.
pub data Patterned {
  tests: List<Test> = [],
  near_miss: NearMiss? = none,  // One of the tests has to rule out that pattern's matches.
}

// Asks for what a slip makes of some match.
pub data NearMiss { pattern: Frozen<Pattern>, slip: Slip }

// Of the strings whose length is nearest to the range's target, returns the first in dictionary
// order.
pub fn Patterned.choose(self, strings: Strings, lengths: Range, edit table: Table) -> Chosen?
    fails GaveUp {
  wanted = try lengths.nearest_whole()
  if strings.exact is some(text) {
    if strings.excluded.has(text) or not @allows(text, edit table) { return none }
    return Chosen {
      length: wanted,
      text: if table.buildable(wanted) is none { none } else { text },
    }
  }

  var tests = @tests
  pattern = @near_miss?.pattern else take_largest(edit tests)
  if not strings.excluded.is_empty() {
    tests.push(Test { pattern: matching_just(strings.excluded, edit table), must_match: false })
  }

  alphabet = alphabet_for(pattern.sets + tests.flat_map(test => test.pattern.sets), edit table)
  walk = Walk {
    pattern,
    slip: @near_miss?.slip,
    alphabet,
    least: Length.of(try lengths.least_whole()),
    most: lengths.upper_limit().map(limit => Length.of(limit)) else Length.endless(),
    wanted: Length.of(wanted),
  }

  // The best length that there could be usually has a string, so two quick searches try just that.
  // What either finds is right, but only the full walk can show that there's nothing to find.
  var sieve = Sieve(tests)
  by_beeline(walk, edit sieve, edit table)
    else by_narrow_walk(walk, lengths, edit sieve, edit table)
    else by_walk(walk, lengths, edit sieve, edit table)
}

// This is the quickest, but it can't make a near miss, and it stops at its first dead end.
fn by_beeline(walk: Walk, edit sieve: Sieve, edit table: Table) -> Chosen? fails GaveUp {
  if walk.slip is not none { return none }
  beeline = Beeline { pattern: walk.pattern, alphabet: walk.alphabet }
  beeline.find(try walk.best_length(), edit sieve, edit table)
}

// This keeps only the first few prefixes of each length. So it finds a long near miss, or a string
// past a beeline's dead end, where a full walk has so many prefixes that it would give up. A
// pattern whose runs can be split in many ways does that, such as `^.{1,300}@.{1,300}$`.
fn by_narrow_walk(walk: Walk, lengths: Range, edit sieve: Sieve, edit table: Table) -> Chosen?
    fails GaveUp {
  best = try walk.best_length()
  var just_best = lengths
  for side in Side.all {
    just_best.narrow(Bound { kind: :string, side, limit: Number(best) })
  }

  only = Length(best)
  narrow = Walk { ..walk, least: only, most: only, wanted: only, width: narrow_width }
  by_walk(narrow, just_best, edit sieve, edit table)
}

const narrow_width = 32

fn by_walk(walk: Walk, lengths: Range, edit sieve: Sieve, edit table: Table) -> Chosen?
    fails GaveUp {
  trail = walk.run(edit sieve, edit table)
  length = try trail.nearest(lengths)
  count = table.buildable(length) else return Chosen { length, text: none }
  table.spend_visits(count)
  Chosen { length, text: trail.spell(count) }
}

// A walk does much better than a sieve on a pattern with many paths, so it gets the largest that
// has to match. If none does, it gets one that matches anything.
fn take_largest(edit tests: List<Test>) -> Frozen<Pattern> {
  largest = tests.find_max_by(test => (test.must_match, test.pattern.states.size))
  if largest is some(index) and tests[index].must_match { return tests.remove(index).pattern }
  Frozen.of(compile(Node.sequence([])))
}

fn Patterned.allows(self, text: Str, edit table: Table) -> Bool fails GaveUp {
  chars = text.char_list()
  passes = @tests.all(test => {
    var visits: Size = 0
    is_match = test.pattern.matches(chars, edit visits)
    table.spend_visits(visits)
    is_match == test.must_match
  })

  if not passes { return false }
  near_miss = @near_miss else return true
  var visits: Size = 0
  origin = find_origin(near_miss.slip, near_miss.pattern, chars, edit visits)
  table.spend_visits(visits)
  origin is not none
}

fn matching_just(texts: Set<Text>, edit table: Table) -> Frozen<Pattern> fails GaveUp {
  table.spend(texts.keys().sum(text => 2 * text.size + 1))
  options = texts.map(text => Node.sequence(text.char_list().map(char => Node.code(Int(char)))))
  Frozen.of(compile(Node.sequence([Node.start(), Node.choice(options), Node.end()])))
}

// Characters that no set tells apart do equally well, so only the first of each kind is tried.
fn alphabet_for(sets: [CharSet], edit table: Table) -> List<Char> fails GaveUp {
  table.spend(10 + sets.sum(set => set.spans.size))
  var kinds = Set<List<Bool>>(), alphabet = List<Char>()
  for char in order.landmarks(sets) {
    table.spend_visits(sets.size)
    if kinds.add(sets.map(set => set.has(char))) { alphabet.push(char) }
  }

  alphabet
}
