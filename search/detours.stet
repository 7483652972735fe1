// Finds invalid examples that a constraint makes invalid by a detour.
//
// Most examples are invalid because they break their constraint, and meet no other branch on the
// route to it. But a waiver can also *spoil* a subschema that a value had met, and so *mend* a
// `not` above that, or a oneOf that had matched twice. A document can then be invalid for the
// constraint even though it does meet another branch.
//
// A *turn* is a `not` or a oneOf, whose verdict can change the opposite way to one below it.

import graph { Graph }
import ../schema/rules { Id, Rule, Rules }
import ./goal { Demand, Found }
import ./hunt { Detour, Hunt }
import ./routes { Routes }
import ./table { GaveUp, Table }

// Returns a document that's invalid by a detour, if that improves on the best that the hunt found
// without one. The hunt has to allow every route.
pub fn improve_by_detour(
  rules: Rules,
  routes: Routes,
  table: Table,
  hunt: Hunt,
  best: Found?,
) -> Found? fails GaveUp {
  effects = Effects.find(rules, routes.users, hunt.probe.rule) else return best

  // What a table knows settles later ties, and those shouldn't depend on whether this is tried.
  var aside = table.fresh()
  aside.find_document((edit known) => {
    if is_ruled_out(rules, routes, effects, hunt, best, edit known) { return best }
    with_detours = Hunt { ..hunt, lead: :leads_to_detour, detours: effects.detours(rules) }
    found = with_detours.find(rules, edit known, rules.root())
    if improves(found, best) { found } else { best }
  })
}

// It can take long to show that no detour helps, and one of three easier searches usually shows it.
// Each asks only part of what a detour needs, so where it can't improve on the best, no detour can.
fn is_ruled_out(
  rules: Rules,
  routes: Routes,
  effects: Effects,
  hunt: Hunt,
  best: Found?,
  edit table: Table,
) -> Bool fails GaveUp {
  // This rules out a constraint that's always excused or implied inside the shared subschema.
  // Nothing above that can then tell whether it's waived.
  direct = Hunt { ..hunt, allowed: routes.shortest(hunt.probe.rule) }
  if not improves(direct.find(rules, edit table, effects.shared), best) { return true }

  // This rules out one that's excused or implied further up, before it can reach any turn.
  nearby = Hunt { ..hunt, allowed: effects.below_turns }
  reaches_a_turn =
    effects.turn_operands.any(start => improves(nearby.find(rules, edit table, start), best))
  if not reaches_a_turn { return true }

  // This rules out one that the whole schema doesn't let a document break, even with the waiver and
  // with any other branches met.
  lax = Hunt { ..hunt, lead: :leads_freely }
  not improves(lax.find(rules, edit table, rules.root()), best)
}

// Whether a document is nearer to its limit than the best so far, or is built where that isn't.
fn improves(found: Found?, best: Found?) -> Bool {
  found is some(rival) and rival.beats(best) and best?.is_as_usable_as(rival) != true
}

// Which verdicts the waiver of one constraint could change, going by the schema's shape alone.
type Effects {
  // The nearest subschema above the constraint that's applied in several ways, or else the root.
  // There's just one way down from it, so any detour is above it.
  shared: Id,
  below_turns: Set<Id>,     // The rules from the constraint up to the first turns above that.
  turn_operands: List<Id>,  // Those of them that such a turn applies.
  may_be_spoiled: List<Bool>,
  may_be_mended: List<Bool>,  // By spoiling another, that is.
}

// Returns none if no detour leads to the root. `users` goes from each rule to those that apply it.
fn Effects.find(rules: Rules, users: Graph, waived: Id) -> Effects? {
  var shared = waived, below_turns = Set<Id>()
  while shared != rules.root() and users.successors(Int(shared)) is [only] {
    below_turns.add(shared)
    shared = Id.at(rules.list, only)
  }

  // allow(slow-guard): the list that's checked has one item.
  is_below = users.reached_along([Int(shared)], (_, user) => not is_turn(rules.list[user]))
  may_be_spoiled = reversed(rules, users, is_below)
  may_be_mended = reversed(rules, users, may_be_spoiled)
  if not may_be_mended[Int(rules.root())] { return none }

  var turn_operands = List<Id>()
  for id: Id, _ in rules.list {
    if not is_below[Int(id)] { continue }
    below_turns.add(id)
    if users.successors(Int(id)).any(user => is_turn(rules.list[user])) { turn_operands.push(id) }
  }

  Effects { shared, below_turns, turn_operands, may_be_spoiled, may_be_mended }
}

// Returns the detours at each rule that has any.
fn Effects.detours(self, rules: Rules) -> Map<Id, List<Detour>> {
  var detours = Map<Id, List<Detour>>()
  for id: Id, rule in rules.list {
    for operand in rule.condition.operands() {
      demands: List<Demand> = match rule.condition {
        // The operand is broken, until the waiver mends it.
        :all(_) if @may_be_mended[Int(operand)] => [Demand { rule: operand, stance: :broken }]
        // The operand is a match that breaks the oneOf, until the waiver spoils it.
        :one(_) if @may_be_spoiled[Int(operand)] => [
          Demand { rule: operand, stance: :holds },
          Demand { rule: operand, stance: :broken, is_lenient: true },
          Demand { rule: id, stance: :broken },
        ]
        else => continue
      }

      detours.get_or_insert(id, []).push(Detour { operand, demands })
    }
  }

  detours
}

fn is_turn(rule: Rule) -> Bool { rule.condition is :negation(_) | :one(_) }

// Marks each turn that's just above a changed rule, and all that's above those.
fn reversed(rules: Rules, users: Graph, is_changed: [Bool]) -> List<Bool> {
  users.descendants(
    rules.list.map(
      rule => is_turn(rule) and rule.condition.operands().any(id => is_changed[Int(id)])
    )
  )
}
