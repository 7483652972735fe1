// Finds a document for a probe, by following a route from the root to the probe's rule.
//
// An invalid example has to meet the root leniently, which is with its constraint waived at the
// focus. It's invalid because it breaks that constraint, and no alternative on the route saves it.

import ../document/number { Number }
import ../schema/rules { Id, Rules }
import ./goal { Demand, Found, Goal, Stance }
import ./patterned { NearMiss }
import ./probe { Probe }
import ./routes { Routes }
import ./search { all_pairs, explore }
import ./shape { Shape }
import ./table { GaveUp, Table }

// Returns a small document whose focus is as near to the probe's limit as it can be, or none if no
// document has such a focus. The owner is the subschema that has the probe's rule.
pub fn find_example(
  rules: Rules,
  routes: Routes,
  edit table: Table,
  probe: Probe,
  owner: Id,
) -> Found? fails GaveUp {
  // If the rules have two decimal places, all the numbers between 0.01 and 0.02 are alike to them.
  // So a search with one more place finds the nearest number whenever there is one.
  finest = try find_nearest(rules, routes, edit table, probe, owner, rules.places + 1)
  if finest.gap.places <= rules.places { return finest }

  // There's none, as just above an exclusive minimum, so it needn't be as long as the longest
  // number in the schema. The edge is the gap that it gets ever nearer to.
  :bound(bound) = rules.at(probe.rule).condition else panic("only a limit has a gap")
  edge = finest.gap.round_down(Number.unit(rules.places))
  places = max(bound.limit.places, edge.places) + 1
  if places > rules.places { return finest }

  plain = try find_nearest(rules, routes, edit table, probe, owner, places)
  near_enough = Found { ..finest, gap: edge.add(Number.unit(places)) }
  if plain.is_as_usable_as(near_enough) { plain } else { finest }
}

// If the focus is a number with no step, it has this many decimal places, or as few more as it can.
fn find_nearest(
  rules: Rules,
  routes: Routes,
  edit table: Table,
  probe: Probe,
  owner: Id,
  places: Size,
) -> Found? fails GaveUp {
  // The rest of the schema only adds demands, so no route does better than the subschema alone.
  alone = Hunt { probe, places, allowed: Set.of([owner, probe.rule]) }
  ideal = try alone.find(rules, edit table, owner)
  if ideal.draft is none { return ideal }

  // Trying every route can take the whole schema, and the shortest is nearly always as good.
  direct = Hunt { ..alone, allowed: routes.shortest(probe.rule) }
  if direct.find(rules, edit table, rules.root()) is some(found) and found.is_as_usable_as(ideal) {
    return found
  }

  Hunt { ..alone, allowed: routes.all(rules, probe.rule) }.find(rules, edit table, rules.root())
}

// A search for a probe's focus, along routes that only use the allowed rules.
data Hunt { probe: Probe, places: Size, allowed: Set<Id> }

fn Hunt.waived(self) -> Id? {
  if @probe.aim.breaks() { @probe.rule } else { none }
}

// Asks that a rule on the route is met, apart from what the example breaks.
fn Hunt.keeping(self, rule: Id) -> Demand {
  Demand { rule, stance: :holds, is_lenient: @probe.aim.breaks() }
}

fn Hunt.find(self, rules: Rules, edit table: Table, root: Id) -> Found? fails GaveUp {
  goal = Goal([@keeping(root), Demand { rule: root, stance: :leads }])
  table.solve(goal, (edit known, next) => {
    var best: Found? = none
    demands = next.demands.filter(demand => demand.stance != :leads)
    if next.lead() is some(rule) {
      @follow(rules, edit known, rule, demands, edit best)
    } else {
      explore(rules, edit known, Shape(), demands, none, edit best)
    }

    best
  })
}

// Tries each way on from a rule, until the route ends at this value or goes into one of its parts.
// allow(may-not-terminate): the reader limits the chain of rules on one value.
fn Hunt.follow(
  self,
  rules: Rules,
  edit table: Table,
  rule: Id,
  demands: [Demand],
  edit best: Found?,
) fails GaveUp {
  table.spend(demands.size)
  if rule == @probe.rule { @arrive(rules, edit table, demands, edit best) }

  match rules.at(rule).condition {
    :all(ids) => for id in ids {
      if @allowed.has(id) { @follow(rules, edit table, id, demands, edit best) }
    }
    :any(branches) | :one(branches) => for branch in branches {
      if not @allowed.has(branch) { continue }
      var taken = demands + [@keeping(branch)]
      if @probe.aim.breaks() {
        taken += demand_each(branches.filter(other => other != branch), :broken)
      }

      @follow(rules, edit table, branch, taken, edit best)
    }
    :inside(selector, inner) if @allowed.has(inner) => {
      var shape = Shape()
      shape.add_all(rules, demands)
      shape.ask_some(selector, Demand { rule: rules.resolved(inner), stance: :leads })
      explore(rules, edit table, shape, [], @waived(), edit best)
    }
    else => {}
  }
}

// Makes this value the focus.
fn Hunt.arrive(self, rules: Rules, edit table: Table, demands: [Demand], edit best: Found?)
    fails GaveUp {
  var shape = Shape(@waived())
  shape.add_all(rules, demands)
  if @probe.aim.breaks() {
    shape.add(rules, Demand { rule: @probe.rule, stance: :broken })
  }

  match (@probe.aim, rules.at(@probe.rule).condition) {
    (:at_limit | :outside, :bound(bound)) => shape.aim_at(bound, @places)
    (:alternative(index), :any(branches) | :one(branches)) =>
      shape.add(rules, Demand { rule: branches[index], stance: :holds })
    (:present, :inside(selector, inner)) =>
      shape.ask_some(selector, Demand { rule: rules.resolved(inner), stance: :holds })
    (:outside, :one(branches)) => shape.add_all(rules, demand_each(branches, :broken))
    (:shortest | :outside, :pattern(_)) => shape.aim_at_length(0)
    (:longest, :pattern(pattern)) =>
      shape.aim_at_length(pattern.longest() else panic("it's only asked of a pattern that has one"))
    (:near_miss(slip), :pattern(pattern)) => shape.aim_at_near_miss(NearMiss { pattern, slip })
    (:outside, _) => {}
    (:fraction, _) => shape.keep(:number)
    (:overlap, :one(branches)) => {
      _ = all_pairs(demand_each(branches, :holds), pair => {
        explore(rules, edit table, shape, pair, @waived(), edit best)
        true
      })

      return
    }
    else => panic("a probe's aim suits its rule")
  }

  explore(rules, edit table, shape, [], @waived(), edit best)
}

fn demand_each(ids: [Id], stance: Stance) -> List<Demand> {
  ids.map(rule => Demand { rule, stance })
}
