import random { Rng }
import ../pattern/parser { parse }
import ../tests/plain_patterns { is_match, origins, random_pattern, strings_up_to }
import ./table { Limits }

fn patterned(wanted: [(Text, Bool)]) -> Patterned {
  Patterned {
    tests: wanted.map(((source, must_match)) => Test {
      pattern: Frozen.of(compile(parse(source))),
      must_match,
    }),
  }
}

// Returns a range that's aimed at its upper limit, if it has one.
fn lengths_within(least: Number, most: Number? = none) -> Range {
  var lengths = Range.of(:string)
  lengths.narrow(Bound { kind: :string, side: :lower, limit: least })
  if most is some(limit) { lengths.narrow(Bound { kind: :string, side: :upper, limit }) }
  lengths.aim = most
  lengths
}

fn first(source: Str, lengths: Range, limits: Limits = Limits {}) -> Chosen? {
  var table = Table(limits)
  patterned([(source, true)]).choose(Strings {}, lengths, edit table)
}

test "the string that's chosen for some patterns is the one that trying them all finds" (
  seed: u64,
) {
  var rng = random.new(seed)
  wanted = List.filled_by(rng.below(4), _ => (random_pattern(edit rng), rng.below(3) > 0))
  excluded = random_exclusions(edit rng)
  expect_choices(patterned(wanted), excluded, allowed_strings(wanted, excluded))
}

test "a near miss is the one that trying them all finds" (seed: u64) {
  var rng = random.new(seed)
  source = random_pattern(edit rng)
  slip = Slip.all[rng.below(3)]
  wanted = [(source, false)]
    + List.filled_by(rng.below(2), _ => (random_pattern(edit rng), rng.below(2) == 0))
  excluded = random_exclusions(edit rng)
  allowed = allowed_strings(wanted, excluded)
    .filter(text => origins(slip.name, text).any(origin => is_match(source, origin)))
  near_miss = NearMiss { pattern: Frozen.of(compile(parse(source))), slip }
  expect_choices(Patterned { ..patterned(wanted), near_miss }, excluded, allowed)
}

fn random_exclusions(edit rng: Rng) -> Set<Text> {
  texts: List<Text> = ["", "a", "b", "aa", "ab", "aaa"]
  Set.of(texts.filter(_ => rng.below(3) == 0))
}

fn allowed_strings(wanted: [(Text, Bool)], excluded: Set<Text>) -> List<Text> {
  strings_up_to(4).filter(text => {
    not excluded.has(text)
      and wanted.all(((source, must_match)) => is_match(source, text) == must_match)
  })
}

// Tries every range of lengths up to 4, with every aim.
fn expect_choices(asked: Patterned, excluded: Set<Text>, allowed: [Text]) {
  var table = Table(Limits {})
  for least in 0..=4 {
    for most in least..=4 {
      for aim in least..=most {
        var lengths = lengths_within(Number(least), Number(most))
        lengths.aim = Number(aim)
        expected = allowed
          .filter(text => least <= text.size <= most)
          .min_by(text => ((text.size - aim).abs(), -text.size))
        expect asked.choose(Strings { excluded }, lengths, edit table)?.text == expected
      }
    }
  }
}

test "characters rank as letters, digits, punctuation, a space and then the rest" {
  var table = Table(Limits {}), strings = Strings {}, found = ""
  for _ in 0..98 {
    text = try patterned([("^[^]$", true)]).choose(strings, Range.of(:string), edit table)?.text
    strings.excluded.add(text)
    found += text
  }

  expect found
    == "abcdefghijklmnopqrstuvwxyzABCDEFGHIJKLMNOPQRSTUVWXYZ0123456789"
      + "!\"#$%&'()*+,-./:;<=>?@[\\]^_`\{|}~ \0\u{1}\u{2}"
  expect first(`[^\0-\uD7FF]`, Range.of(:string))?.text == "\u{e000}"
}

test "a long string is spelled from the cycle that its layers make" {
  expect first(`^x(ab|cde)*y$`, lengths_within(Number(99_999)))?.text
    == "x" + "ab".repeat(49_997) + "cdey"
  expect first(`^(a{7})+$`, lengths_within(Number(0), Number(1000)))?.text == "a".repeat(994)
}

// A run of characters that can all be a's. Without a most, it can be of any length.
data Run { least: Int, most: Int? }

fn random_run(edit rng: Rng) -> Run {
  least = [0, 1, 12, 40][rng.below(4)]
  Run { least, most: if rng.below(4) == 0 { none } else { [40, 63, 1024, 1600][rng.below(4)] } }
}

fn Run.source(self, edit rng: Rng) -> Text {
  classes: List<Text> = ["[a-z]", "[a-z0-9-]", ".", `\S`, "[^:]"]
  classes[rng.below(classes.size)] + "\{{@least},{@most.map(most => "{most}") else ""}}"
}

// The first string has its colons as late as it can, so the earliest runs take all that's spare.
fn first_of_runs(runs: [Run], length: Int) -> Text {
  var spare = length - runs.sum(run => run.least + 1) + 1, pieces = List<Text>()
  for run in runs {
    extra = min(spare, run.most.map(most => most - run.least) else spare)
    pieces.push("a".repeat(run.least + extra))
    spare -= extra
  }

  pieces.join(":")
}

test "long runs with colons between them have their first string at any limit" (seed: u64) {
  set_time_limit(120s)
  var rng = random.new(seed)
  var runs = List.filled_by(1 + rng.below(6), _ => random_run(edit rng))
  var source = runs.map(run => run.source(edit rng)).join(":")
  if rng.below(4) > 0 { source = "^" + source } else { runs[0].most = none }
  if rng.below(4) > 0 { source += "$" } else { runs[runs.size - 1].most = none }

  limit = 250 + rng.below(if rng.below(4) == 0 { 99_000 } else { 6000 })
  expect first(source, lengths_within(Number(0), Number(limit)))?.text == first_of_runs(runs, limit)
}

test "a length that's too large to build is still known exactly" {
  huge = try Number.parse("1e30")
  sevens = `^(a{7})+$`
  expect first(sevens, lengths_within(huge)) == Chosen { length: huge.add(Number(6)), text: none }
  expect first(sevens, lengths_within(Number(0), huge))?.length == huge.add(Number(-1))
  expect first(sevens, lengths_within(huge, huge.add(Number(5)))) is none
  expect first(`^a{7}$`, lengths_within(huge)) is none
}

test "a search that runs out of steps gives up" {
  expect first(`^a{5000}$`, Range.of(:string), Limits { max_steps: 1000 }) fails GaveUp {}
}

test "a pattern's longest match is a match, and if it has none, it has very long ones or none at all" (
  seed: u64,
) {
  expect_longest_match(seed)
}

test "a pattern of deeply nested repeats has its longest match checked in time" {
  expect_longest_match(393305)
}

fn expect_longest_match(seed: u64) {
  var rng = random.new(seed)
  source = random_pattern(edit rng)
  lengths = strings_up_to(4).filter(text => is_match(source, text)).map(text => text.size)
  if compile(parse(source)).longest() is some(longest) {
    text = first(source, lengths_within(Number(0), Number(1000)))?.text else panic("it has a match")
    expect text.size == longest and is_match(source, text) and lengths.all(each => each <= longest)
  } else if first(source, lengths_within(Number(200))) is some(chosen) {
    expect is_match(source, chosen.text else panic("it's short enough to build"))
  } else {
    expect lengths == []
  }
}
