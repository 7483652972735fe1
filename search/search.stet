// Finds the smallest value that meets a goal.
//
// Alternatives are what make this hard: for one branch of a `oneOf` to be the only match, each
// other branch has to fail in one of many ways. So such choices are set aside at first. The best
// value without them usually meets them anyway, and the search only branches on one that it misses.

import ../schema/check { Memo, Waiver }
import ../schema/rules { Id, Rules }
import ./goal { Demand, Found, Goal }
import ./shape { Shape }
import ./table { GaveUp, Table }

// Returns none only if no finite value meets the rule.
pub fn find_smallest(rules: Rules, edit table: Table, rule: Id) -> Found? fails GaveUp {
  goal = Goal([Demand { rule, stance: :holds }])
  table.solve(goal, (edit known, next) => {
    var best: Found? = none
    explore(rules, edit known, Shape(), next.demands, none, edit best)
    best
  })
}

// Replaces `best` with any better value that fits the shape and meets the added demands. The
// waived constraint is the one that the example breaks, if any.
// allow(may-not-terminate): each call spends steps, and fails when there are none left.
pub fn explore(
  rules: Rules,
  edit table: Table,
  base: Shape,
  added: [Demand],
  waived: Id?,
  edit best: Found?,
) fails GaveUp {
  var shape = base
  shape.add_all(rules, added)
  table.spend(shape.weight())

  // Meeting the choices too can't make a value any better than this one.
  candidate = shape.best(edit table) else return
  if not table.is_worth_trying(candidate, best) { return }

  missed = shape.choices.find_where(
    choice => not is_met(rules, edit table, choice, candidate, waived)
  ) else {
    best = candidate
    return
  }

  if table.is_waiting() { return }
  _ = all_options(rules, shape, missed, (rest, option) => {
    explore(rules, edit table, rest, option, waived, edit best)
    table.is_worth_trying(candidate, best)
  })
}

// What's too large to build can't be checked, so it has to be made to meet each choice.
fn is_met(rules: Rules, edit table: Table, demand: Demand, found: Found, waived: Id?) -> Bool
    fails GaveUp {
  draft = found.draft else return false
  waiver = if demand.is_lenient and waived is some(rule) {
    Waiver { rule, path: found.path }
  } else {
    none
  }

  var memo = Memo {}
  holds = check.meets(rules, demand.rule, draft.value.value, waiver, edit memo)
  table.spend_visits(memo.all_visits())
  holds == (demand.stance == :holds)
}

// Visits the ways to go on from one of a shape's choices, until `visit` returns false. Each is a
// shape and the demands to add to it. They aren't listed first, since those of a oneOf grow as the
// square of its size.
fn all_options(
  rules: Rules,
  take shape: Shape,
  index: Size,
  visit: fn(Shape, [Demand]) -> Bool fails GaveUp,
) -> Bool fails GaveUp {
  choice = shape.choices[index]
  condition = rules.at(choice.rule).condition
  branches = condition.operands().map(id => choice.on(id))

  // A oneOf stays a choice when it takes a branch, since a value seldom matches another as well.
  if condition is :one(_) and choice.stance == :holds {
    taken = branches.first_where(branch => shape.has(branch))
      else return branches.all(branch => visit(shape, [branch]))
    others = branches.filter(branch => branch != taken)
    return visit(shape.without_choice(index), others.map(branch => branch.opposite()))
  }

  rest = shape.without_choice(index)
  if condition is not :one(_) { return branches.all(branch => visit(rest, [branch])) }

  // Either no branch holds, or some two do.
  visit(rest, branches)
    and all_pairs(branches.map(branch => branch.opposite()), pair => visit(rest, pair))
}

pub fn all_pairs(demands: [Demand], visit: fn([Demand]) -> Bool fails GaveUp) -> Bool fails GaveUp {
  for index, demand in demands {
    if not demands[..index].all(earlier => visit([earlier, demand])) { return false }
  }

  true
}
