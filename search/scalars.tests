import ../schema/rules { Bound, Side }

type Small = Int where -12 <= it <= 12
type Step = Int where 1 <= it <= 6
data Limit { side: Side, quarters: Small, is_exclusive: Bool }

fn quarters(count: Int) -> Number { Number.parse("{count * 25}e-2") else panic("it's short") }

fn range_of(limits: [Limit], aim: Number? = none) -> Range {
  var range = Range.of(:number)
  range.aim = aim
  if aim is some(number) { range.places = number.places + 1 }
  for limit in limits {
    range.narrow(Bound {
      kind: :number,
      side: limit.side,
      limit: quarters(limit.quarters),
      is_exclusive: limit.is_exclusive,
    })
  }

  range
}

fn Limit.admits(self, n: Int) -> Bool {
  if n == @quarters {
    not @is_exclusive
  } else if @side == :lower {
    n > @quarters
  } else {
    n < @quarters
  }
}

test "a multiple is the one that trying them all finds" (
  limits: List<Limit>,
  steps: (Step, Step),
  avoided: List<Step>,
  excluded: List<Small>,
  target: Small,
) {
  var numbers = Numbers {
    avoided_steps: avoided.map(n => quarters(n)),
    excluded: Set.of(excluded.map(n => quarters(n))),
  }

  numbers.add_step(quarters(steps.0))
  numbers.add_step(quarters(steps.1))

  var best: Int? = none
  for n in -200..=200 {
    is_allowed = limits.all(limit => limit.admits(n))
      and n % steps.0 == 0
      and n % steps.1 == 0
      and avoided.all(step => n % step != 0)
      and excluded.all(other => other != n)
    if is_allowed and (n - target).abs() <= ((best else 999) - target).abs() { best = n }
  }

  expect numbers.choose(range_of(limits, quarters(target))) == best.map(n => quarters(n))
}

test "without a step, a number has as few decimal places as it can" {
  above_one = Limit { side: :lower, quarters: 4, is_exclusive: true }
  below_two = Limit { side: :upper, quarters: 8, is_exclusive: true }
  expect Numbers {}.choose(range_of([above_one])) == Number(2)
  expect Numbers {}.choose(range_of([above_one, below_two])) == Number.parse("1.1")
  expect Numbers {}.choose(range_of([above_one], Number(1))) == Number.parse("1.1")

  no_tenths = Numbers { avoided_steps: [Number.unit(1)] }
  expect no_tenths.choose(range_of([])) == Number.unit(2)
}

test "a range with no width has one number at most" {
  lower = Limit { side: :lower, quarters: 1, is_exclusive: false }
  upper = Limit { ..lower, side: :upper }
  target = Number(each(-1, 1))
  expect Numbers {}.choose(range_of([lower, upper], target)) == quarters(1)
  expect Numbers {}.choose(range_of([lower, Limit { ..upper, is_exclusive: true }], target)) is none
  expect Numbers {}.choose(range_of([lower, Limit { ..upper, quarters: 0 }], target)) is none
  expect Numbers { excluded: Set.of([quarters(1)]) }.choose(range_of([lower, upper], target))
    is none
}

test "a string avoids the excluded ones" {
  var strings = Strings { excluded: Set.of(["", "aa"]) }
  expect strings.choose_length(Range.of(:string)) == Number(1)
  expect strings.choose(1) == "a" and strings.choose(2) == "ab"

  for letter in "abcdefghijklmnopqrstuvwxyz".chars { strings.excluded.add("{letter}") }
  expect strings.choose(1) == "à"
}
