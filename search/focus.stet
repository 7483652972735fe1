// Finds a document for a probe, by following a route from the root to the probe's rule.
//
// An invalid example has to meet the root leniently, which is with its constraint waived at the
// focus. It's invalid because it breaks that constraint, and no alternative on the route saves it.
// Or else it's invalid by one of the ./detours that leave the route.

import ../document/number { Number }
import ../schema/rules { Id, Rules }
import ./detours { Detours }
import ./goal { Demand, Duty, Found, Goal, Stance }
import ./patterned { NearMiss }
import ./probe { Probe }
import ./routes { Routes }
import ./search { all_pairs, explore }
import ./shape { Shape }
import ./table { GaveUp, Table }

// Returns a small document whose focus is as near to the probe's limit as it can be, or none if no
// document has such a focus. The owner is the subschema that has the probe's rule.
pub fn find_example(
  rules: Rules,
  routes: Routes,
  edit table: Table,
  probe: Probe,
  owner: Id,
) -> Found? fails GaveUp {
  // If the rules have two decimal places, all the numbers between 0.01 and 0.02 are alike to them.
  // So a search with one more place finds the nearest number whenever there is one.
  finest = try find_nearest(rules, routes, edit table, probe, owner, rules.places + 1)
  if finest.gap.places <= rules.places { return finest }

  // There's none, as just above an exclusive minimum, so it needn't be as long as the longest
  // number in the schema. The edge is the gap that it gets ever nearer to.
  :bound(bound) = rules.at(probe.rule).condition else panic("only a limit has a gap")
  edge = finest.gap.round_down(Number.unit(rules.places))
  places = max(bound.limit.places, edge.places) + 1
  if places > rules.places { return finest }

  plain = try find_nearest(rules, routes, edit table, probe, owner, places)
  near_enough = Found { ..finest, gap: edge.add(Number.unit(places)) }
  if plain.is_as_usable_as(near_enough) { plain } else { finest }
}

// If the focus is a number with no step, it has this many decimal places, or as few more as it can.
fn find_nearest(
  rules: Rules,
  routes: Routes,
  edit table: Table,
  probe: Probe,
  owner: Id,
  places: Size,
) -> Found? fails GaveUp {
  // The rest of the schema only adds demands, so no route does better than the subschema alone.
  duty: Duty = if probe.aim.breaks() { :stay_alone } else { :nothing }
  alone = Hunt { probe, places, allowed: Set.of([owner, probe.rule]), duty }
  ideal = try alone.find(rules, edit table, owner)
  if ideal.draft is none { return ideal }

  // Trying every route can take the whole schema, and the shortest is nearly always as good.
  direct = Hunt { ..alone, allowed: routes.shortest(probe.rule) }
  if direct.find(rules, edit table, rules.root()) is some(found) and found.is_as_usable_as(ideal) {
    return found
  }

  anywhere = Hunt { ..alone, allowed: routes.all(rules, probe.rule) }
  best = anywhere.find(rules, edit table, rules.root())
  if not probe.aim.breaks() or best?.is_as_usable_as(ideal) == true { return best }

  anywhere.improve_by_detour(rules, routes, table, best)
}

// A search for a probe's focus, along routes that only use the allowed rules.
data Hunt {
  probe: Probe,
  places: Size,
  allowed: Set<Id>,
  duty: Duty,
  detours: Detours? = none,  // Those that the duty `take_detour` chooses from.
}

// Returns a document that's invalid by a detour, if that improves on the best one without.
fn Hunt.improve_by_detour(self, rules: Rules, routes: Routes, table: Table, best: Found?) -> Found?
    fails GaveUp {
  detours = Detours.find(rules, routes.users, @probe.rule) else return best
  direct = Hunt { ..self, allowed: routes.shortest(@probe.rule) }
  nearby = Hunt { ..self, allowed: detours.below_turns }

  // What a table knows settles later ties, and those shouldn't depend on whether this is tried.
  var aside = table.fresh()
  aside.find_document((edit known) => {
    // It can take long to show that no detour helps, and one of three easier searches usually does.
    // Two are for just a part of the document, and the last lets it be valid.
    is_hopeful = improves(direct.find(rules, edit known, detours.shared), best)
      and detours.starts.any(start => improves(nearby.find(rules, edit known, start), best))
      and improves(Hunt { ..self, duty: :nothing }.find(rules, edit known, rules.root()), best)
    if not is_hopeful { return best }

    found = Hunt { ..self, duty: :take_detour, detours }.find(rules, edit known, rules.root())
    if improves(found, best) { found } else { best }
  })
}

// Whether a document is nearer to its limit than the best so far, or is built where that isn't.
fn improves(found: Found?, best: Found?) -> Bool {
  found is some(rival) and rival.beats(best) and best?.is_as_usable_as(rival) != true
}

fn Hunt.waived(self) -> Id? {
  if @probe.aim.breaks() { @probe.rule } else { none }
}

// Asks that a rule on the route is met, apart from what the example breaks.
fn Hunt.keeping(self, rule: Id) -> Demand {
  Demand { rule, stance: :holds, is_lenient: @probe.aim.breaks() }
}

fn Hunt.find(self, rules: Rules, edit table: Table, root: Id) -> Found? fails GaveUp {
  goal = Goal([@keeping(root), Demand { rule: root, stance: :leads(@duty) }])
  table.solve(goal, (edit known, next) => {
    var best: Found? = none
    demands = next.demands.filter(demand => not demand.is_lead())
    if next.lead() is some(Demand { rule, stance: :leads(duty), .. }) {
      @follow(rules, edit known, rule, duty, demands, edit best)
    } else {
      explore(rules, edit known, Shape(), demands, none, edit best)
    }

    best
  })
}

// Tries each way on from a rule, until the route ends at this value or goes into one of its parts.
// allow(may-not-terminate): the reader limits the chain of rules on one value.
fn Hunt.follow(
  self,
  rules: Rules,
  edit table: Table,
  rule: Id,
  duty: Duty,
  demands: [Demand],
  edit best: Found?,
) fails GaveUp {
  table.spend(demands.size)
  if rule == @probe.rule and duty != :take_detour { @arrive(rules, edit table, demands, edit best) }

  match rules.at(rule).condition {
    :all(ids) => for id in ids {
      if not @allowed.has(id) { continue }
      @follow(rules, edit table, id, duty, demands, edit best)
      if duty == :take_detour {
        @take_detours(rules, edit table, rule, id, demands, edit best)
      }
    }
    :any(branches) | :one(branches) => for branch in branches {
      if not @allowed.has(branch) { continue }
      var taken = demands + [@keeping(branch)]
      if duty == :take_detour {
        @take_detours(rules, edit table, rule, branch, taken, edit best)
      }

      if duty != :nothing {
        taken += demand_each(branches.filter(other => other != branch), :broken)
      }

      @follow(rules, edit table, branch, duty, taken, edit best)
    }
    :inside(selector, inner) if @allowed.has(inner) => {
      var shape = Shape()
      shape.add_all(rules, demands)
      shape.ask_some(selector, Demand { rule: rules.resolved(inner), stance: :leads(duty) })
      explore(rules, edit table, shape, [], @waived(), edit best)
    }
    else => {}
  }
}

// Goes on from a rule to the next, with each other operand that could make the document invalid.
fn Hunt.take_detours(
  self,
  rules: Rules,
  edit table: Table,
  rule: Id,
  next: Id,
  demands: [Demand],
  edit best: Found?,
) fails GaveUp {
  detours = @detours else return
  condition = rules.at(rule).condition
  for other in condition.operands() {
    causes: List<Demand> = match condition {
      _ if other == next => continue
      :all(_) if detours.may_mend(other) => [Demand { rule: other, stance: :broken }]
      :one(_) if detours.may_spoil(other) => [
        Demand { rule: other, stance: :holds },
        @keeping(other).opposite(),
        Demand { rule, stance: :broken },
      ]
      else => continue
    }

    @follow(rules, edit table, next, :nothing, demands + causes, edit best)
  }
}

// Makes this value the focus.
fn Hunt.arrive(self, rules: Rules, edit table: Table, demands: [Demand], edit best: Found?)
    fails GaveUp {
  var shape = Shape(@waived())
  shape.add_all(rules, demands)
  if @probe.aim.breaks() {
    shape.add(rules, Demand { rule: @probe.rule, stance: :broken })
  }

  match (@probe.aim, rules.at(@probe.rule).condition) {
    (:at_limit | :outside, :bound(bound)) => shape.aim_at(bound, @places)
    (:alternative(index), :any(branches) | :one(branches)) =>
      shape.add(rules, Demand { rule: branches[index], stance: :holds })
    (:present, :inside(selector, inner)) =>
      shape.ask_some(selector, Demand { rule: rules.resolved(inner), stance: :holds })
    (:outside, :one(branches)) => shape.add_all(rules, demand_each(branches, :broken))
    (:shortest | :outside, :pattern(_)) => shape.aim_at_length(0)
    (:longest, :pattern(pattern)) =>
      shape.aim_at_length(pattern.longest() else panic("it's only asked of a pattern that has one"))
    (:near_miss(slip), :pattern(pattern)) => shape.aim_at_near_miss(NearMiss { pattern, slip })
    (:outside, _) => {}
    (:fraction, _) => shape.keep(:number)
    (:overlap, :one(branches)) => {
      _ = all_pairs(demand_each(branches, :holds), pair => {
        explore(rules, edit table, shape, pair, @waived(), edit best)
        true
      })

      return
    }
    else => panic("a probe's aim suits its rule")
  }

  explore(rules, edit table, shape, [], @waived(), edit best)
}

fn demand_each(ids: [Id], stance: Stance) -> List<Demand> {
  ids.map(rule => Demand { rule, stance })
}
