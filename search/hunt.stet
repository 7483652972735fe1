// Searches for a document by following routes from a subschema to a probe's rule.
//
// An invalid example has to meet that subschema leniently, which is with its constraint waived at
// the focus. The hunt's lead says what keeps it from being valid without the waiver.

import ../schema/rules { Id, Rules }
import ./goal { Demand, Found, Goal, Lead, Stance }
import ./patterned { NearMiss }
import ./probe { Probe }
import ./search { all_pairs, explore }
import ./shape { Shape }
import ./table { GaveUp, Table }

pub data Hunt {
  probe: Probe,
  places: Size,      // The decimal places to try first, if the focus is a number.
  allowed: Set<Id>,  // The rules that its routes may use.
  lead: Lead,
  detours: Map<Id, List<Detour>> = Map(),  // Those at each rule, for `leads_to_detour`.
}

// A way to break a rule on the route by one of its operands that the route doesn't go on to.
pub data Detour { operand: Id, demands: List<Demand> }

fn Hunt.waived(self) -> Id? {
  if @probe.aim.breaks() { @probe.rule } else { none }
}

// Asks that a rule on the route is met, apart from what the example breaks.
fn Hunt.keeping(self, rule: Id) -> Demand {
  Demand { rule, stance: :holds, is_lenient: @probe.aim.breaks() }
}

// Returns the best value for a subschema, which needn't be the root of the whole schema.
pub fn Hunt.find(self, rules: Rules, edit table: Table, root: Id) -> Found? fails GaveUp {
  goal = Goal([@keeping(root), Demand { rule: root, stance: @lead }])
  table.solve(goal, (edit known, next) => {
    var best: Found? = none
    demands = next.demands.filter(demand => not demand.is_lead())
    if next.lead() is some(onward) {
      @follow(rules, edit known, onward.rule, onward.stance, demands, edit best)
    } else {
      explore(rules, edit known, Shape(), demands, none, edit best)
    }

    best
  })
}

// Tries each way on from a rule, until the route ends at this value or goes into one of its parts.
// allow(may-not-terminate): the reader limits the chain of rules on one value.
fn Hunt.follow(
  self,
  rules: Rules,
  edit table: Table,
  rule: Id,
  lead: Lead,
  demands: [Demand],
  edit best: Found?,
) fails GaveUp {
  table.spend(demands.size)
  if rule == @probe.rule and lead != :leads_to_detour {
    @arrive(rules, edit table, demands, edit best)
  }

  match rules.at(rule).condition {
    :all(ids) => for id in ids {
      if not @allowed.has(id) { continue }
      @follow(rules, edit table, id, lead, demands, edit best)
      if lead == :leads_to_detour {
        @take_detours(rules, edit table, rule, id, demands, edit best)
      }
    }
    :any(branches) | :one(branches) => for branch in branches {
      if not @allowed.has(branch) { continue }
      var taken = demands + [@keeping(branch)]
      if lead == :leads_to_detour {
        @take_detours(rules, edit table, rule, branch, taken, edit best)
      }

      if lead != :leads_freely {
        taken += demand_each(branches.filter(other => other != branch), :broken)
      }

      @follow(rules, edit table, branch, lead, taken, edit best)
    }
    :inside(selector, inner) if @allowed.has(inner) => {
      var shape = Shape()
      shape.add_all(rules, demands)
      shape.ask_some(selector, Demand { rule: rules.resolved(inner), stance: lead })
      explore(rules, edit table, shape, [], @waived(), edit best)
    }
    else => {}
  }
}

// Goes on from a rule to the next with each detour there, after which the route is free.
fn Hunt.take_detours(
  self,
  rules: Rules,
  edit table: Table,
  rule: Id,
  next: Id,
  demands: [Demand],
  edit best: Found?,
) fails GaveUp {
  detours = @detours.get(rule) else return
  for detour in detours {
    if detour.operand == next { continue }
    @follow(rules, edit table, next, :leads_freely, demands + detour.demands, edit best)
  }
}

// Makes this value the focus.
fn Hunt.arrive(self, rules: Rules, edit table: Table, demands: [Demand], edit best: Found?)
    fails GaveUp {
  var shape = Shape(@waived())
  shape.add_all(rules, demands)
  if @probe.aim.breaks() {
    shape.add(rules, Demand { rule: @probe.rule, stance: :broken })
  }

  match (@probe.aim, rules.at(@probe.rule).condition) {
    (:at_limit | :outside, :bound(bound)) => shape.aim_at(bound, @places)
    (:alternative(index), :any(branches) | :one(branches)) =>
      shape.add(rules, Demand { rule: branches[index], stance: :holds })
    (:present, :inside(selector, inner)) =>
      shape.ask_some(selector, Demand { rule: rules.resolved(inner), stance: :holds })
    (:outside, :one(branches)) => shape.add_all(rules, demand_each(branches, :broken))
    (:shortest | :outside, :pattern(_)) => shape.aim_at_length(0)
    (:longest, :pattern(pattern)) =>
      shape.aim_at_length(pattern.longest() else panic("it's only asked of a pattern that has one"))
    (:near_miss(slip), :pattern(pattern)) => shape.aim_at_near_miss(NearMiss { pattern, slip })
    (:outside, _) => {}
    (:fraction, _) => shape.keep(:number)
    (:overlap, :one(branches)) => {
      _ = all_pairs(demand_each(branches, :holds), pair => {
        explore(rules, edit table, shape, pair, @waived(), edit best)
        true
      })

      return
    }
    else => panic("a probe's aim suits its rule")
  }

  explore(rules, edit table, shape, [], @waived(), edit best)
}

fn demand_each(ids: [Id], stance: Stance) -> List<Demand> {
  ids.map(rule => Demand { rule, stance })
}
