// Where waiving a constraint may mend a document by a detour. It spoils one subschema, and so mends
// a `not` above that, or a oneOf that had matched twice. A document can then be invalid for the
// constraint even though it meets another branch on the route to it.
//
// A *turn* is a `not` or a oneOf, whose verdict can change the opposite way to one below it.

import graph { Graph }
import ../schema/rules { Id, Rule, Rules }

pub type Detours {
  // The nearest subschema above the constraint that's applied in several ways, or else the root.
  // There's just one way down from it, so a detour is above it, and needs the waiver to mend it.
  pub readonly shared: Id,
  // The subschemas just under the first turns above that. It has to mend one of them too,
  pub readonly starts: List<Id>,
  pub readonly below_turns: Set<Id>,  // by way of these rules.
  is_spoiled: List<Bool>,
  is_mended: List<Bool>,
}

// Returns none if no detour leads to the root. `users` goes from each rule to those that apply it.
pub fn Detours.find(rules: Rules, users: Graph, waived: Id) -> Detours? {
  var shared = waived, below_turns = Set<Id>()
  while shared != rules.root() and users.successors(Int(shared)) is [only] {
    below_turns.add(shared)
    shared = Id.at(rules.list, only)
  }

  // allow(slow-guard): the list that's checked has one item.
  is_below = users.reached_along([Int(shared)], (_, user) => not is_turn(rules.list[user]))
  is_spoiled = reversed(rules, users, is_below)
  is_mended = reversed(rules, users, is_spoiled)
  if not is_mended[Int(rules.root())] { return none }

  var starts = List<Id>()
  for id: Id, _ in rules.list {
    if not is_below[Int(id)] { continue }
    below_turns.add(id)
    if users.successors(Int(id)).any(user => is_turn(rules.list[user])) { starts.push(id) }
  }

  Detours { shared, starts, below_turns, is_spoiled, is_mended }
}

// Whether the waiver could make a value miss a rule that it had met.
pub fn Detours.may_spoil(self, rule: Id) -> Bool { @is_spoiled[Int(rule)] }

// Whether it could make a value meet a rule, by spoiling another.
pub fn Detours.may_mend(self, rule: Id) -> Bool { @is_mended[Int(rule)] }

fn is_turn(rule: Rule) -> Bool { rule.condition is :negation(_) | :one(_) }

// Marks each turn that's just above a changed rule, and all that's above those.
fn reversed(rules: Rules, users: Graph, is_changed: [Bool]) -> List<Bool> {
  users.descendants(
    rules.list.map(
      rule => is_turn(rule) and rule.condition.operands().any(id => is_changed[Int(id)])
    )
  )
}
