import random
import ../pattern/compile { compile }
import ../pattern/parser { parse }
import ../tests/plain_patterns { is_match, random_pattern, strings_up_to }
import ./table { Limits }

fn stage_of(edit sieve: Sieve, text: Str, edit table: Table) -> Stage? {
  var stage = try sieve.start(edit table)
  for char in text.chars { stage = try sieve.after(stage, char, edit table) }
  stage
}

test "a string passes just if it meets each test, and wherever one that it covers does" (
  seed: u64,
) {
  var rng = random.new(seed), table = Table(Limits {})
  wanted = List.filled_by(1 + rng.below(2), _ => (random_pattern(edit rng), rng.below(2) == 0))
  var sieve = Sieve(wanted.map(((source, must_match)) => {
    Test { pattern: Frozen.of(compile(parse(source))), must_match }
  }))

  var passing = Set<Text>()
  for text in strings_up_to(4) {
    passes =
      stage_of(edit sieve, text, edit table) is some(stage) and sieve.passes(stage, edit table)
    expect passes == wanted.all(((source, must_match)) => is_match(source, text) == must_match)
    if passes { passing.add(text) }
  }

  short = strings_up_to(2)
  stages = short.filter_map(text => (text, try stage_of(edit sieve, text, edit table)))
  for (text, stage) in stages {
    for (other_text, other) in stages {
      if not sieve.covers(stage, other, edit table) { continue }
      expect short.all(ending => passing.has(text + ending) or not passing.has(other_text + ending))
    }
  }
}
