// Finds a document for a probe, by a ./hunt along the shortest route to its rule, then along any
// route, and last by way of ./detours. It stops as soon as no document could be better.

import ../document/number { Number }
import ../schema/rules { Id, Rules }
import ./detours { improve_by_detour }
import ./goal { Found, Lead }
import ./hunt { Hunt }
import ./probe { Probe }
import ./routes { Routes }
import ./table { GaveUp, Table }

// Returns a small document whose focus is as near to the probe's limit as it can be, or none if no
// document has such a focus. The owner is the subschema that has the probe's rule.
pub fn find_example(
  rules: Rules,
  routes: Routes,
  edit table: Table,
  probe: Probe,
  owner: Id,
) -> Found? fails GaveUp {
  // If the rules have two decimal places, all the numbers between 0.01 and 0.02 are alike to them.
  // So a search with one more place finds the nearest number whenever there is one.
  finest = try find_nearest(rules, routes, edit table, probe, owner, rules.places + 1)
  if finest.gap.places <= rules.places { return finest }

  // There's none, as just above an exclusive minimum, so it needn't be as long as the longest
  // number in the schema. The edge is the gap that it gets ever nearer to.
  :bound(bound) = rules.at(probe.rule).condition else panic("only a limit has a gap")
  edge = finest.gap.round_down(Number.unit(rules.places))
  places = max(bound.limit.places, edge.places) + 1
  if places > rules.places { return finest }

  plain = try find_nearest(rules, routes, edit table, probe, owner, places)
  near_enough = Found { ..finest, gap: edge.add(Number.unit(places)) }
  if plain.is_as_usable_as(near_enough) { plain } else { finest }
}

// If the focus is a number with no step, it has this many decimal places, or as few more as it can.
fn find_nearest(
  rules: Rules,
  routes: Routes,
  edit table: Table,
  probe: Probe,
  owner: Id,
  places: Size,
) -> Found? fails GaveUp {
  // The rest of the schema only adds demands, so no route does better than the subschema alone.
  lead: Lead = if probe.aim.breaks() { :leads_alone } else { :leads_freely }
  alone = Hunt { probe, places, allowed: Set.of([owner, probe.rule]), lead }
  ideal = try alone.find(rules, edit table, owner)
  if ideal.draft is none { return ideal }

  // Trying every route can take the whole schema, and the shortest is nearly always as good.
  direct = Hunt { ..alone, allowed: routes.shortest(probe.rule) }
  if direct.find(rules, edit table, rules.root()) is some(found) and found.is_as_usable_as(ideal) {
    return found
  }

  anywhere = Hunt { ..alone, allowed: routes.all(rules, probe.rule) }
  best = anywhere.find(rules, edit table, rules.root())
  if not probe.aim.breaks() or best?.is_as_usable_as(ideal) == true { return best }

  improve_by_detour(rules, routes, table, anywhere, best)
}
