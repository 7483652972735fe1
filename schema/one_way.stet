// In OpenAPI 3.0, `required` holds for a `readOnly` property only in a response, and for a
// `writeOnly` one only in a request. This finds where a schema depends on that.

import graph { Graph }
import ./rules { Id, Mark, Rules, Selector }

// An entry of `required`, and a marked property of that name in the same object.
pub data Clash { entry: Id, property: Property }

// The mark may be in a subschema that the property's own refers to, or has as a branch.
pub data Property { name: Text, mark: Mark, marked_schema: Id }

// Returns the clash whose entry was read first. `is_openapi_3_0` is asked about locations.
pub fn find_clash(rules: Rules, is_openapi_3_0: fn(Str) -> Bool) -> Clash? {
  is_marked = rules.list.map(rule => rule.mark is not none and is_openapi_3_0(rule.location))
  if not is_marked.has(true) { return none }

  properties = marked_properties(rules, is_marked)
  names = Set.of(properties.filter_map(property => property?.name))
  is_entry = rules.list.map(
    rule => rule.role == :constraint
      and rule.condition is :required(name)
      and names.has(name)
      and is_openapi_3_0(rule.location)
  )

  applied = rules.graph()
  leads_to_entry = applied.ancestors(is_entry)
  leads_to_mark = applied.ancestors(properties.map(property => property is not none))

  var clashes = List<Clash>()
  for pair in pairs_toward(rules, leads_to_entry, leads_to_mark) {
    if rules.at(pair.to_entry).condition is :required(_)
        and properties[Int(pair.to_mark)] is some(property)
        and not pair.is_negated {
      clashes.push(Clash { entry: pair.to_entry, property })
    }
  }

  clashes.min_by(clash => Int(clash.entry))
}

// Returns what each rule says, if it's a member of `properties` whose value is held to a mark.
fn marked_properties(rules: Rules, is_marked: [Bool]) -> List<Property?> {
  held = Graph.of(rules.list, (edit edges, rule) => {
    if rule.condition is :negation(_) { return }
    for operand in rule.condition.operands() { edges.add(Int(operand)) }
  })

  marked = List.filled_by(is_marked.size, index => index).filter(index => is_marked[index])

  // allow(slow-guard): it's checked once for a schema.
  sources = held.first_goal(marked)
  rules.list.map(rule => {
    :inside(:key(:name(name)), inner) = rule.condition else return none
    marked_schema = Id.at(rules.list, marked[try sources[Int(inner)]])
    Property { name, mark: try rules.at(marked_schema).mark, marked_schema }
  })
}

// Two rules that one value can be held to at once.
data Pair {
  to_entry: Id,
  to_mark: Id,
  is_negated: Bool = false,  // Whether the first is under an odd count of `not`s.
}

// Returns the pairs in which one rule leads to an entry and the other to a mark. Those two ways
// last part at two keywords of a subschema, or at two parts of an `allOf`.
fn pairs_toward(rules: Rules, leads_to_entry: [Bool], leads_to_mark: [Bool]) -> Set<Pair> {
  var starts = List<Pair>()
  for rule in rules.list {
    :all(parts) = rule.condition else continue
    toward_marks = parts.filter(part => leads_to_mark[Int(part)])
    for to_entry in parts.filter(part => leads_to_entry[Int(part)]) {
      for to_mark in toward_marks {
        pair = Pair { to_entry, to_mark }
        if pair.may_clash(rules) { starts.push(pair) }
      }
    }
  }

  graph.reachable(starts, pair => pair.onward(rules).filter(next => {
    leads_to_entry[Int(next.to_entry)]
      and leads_to_mark[Int(next.to_mark)]
      and next.may_clash(rules)
  }))
}

fn Pair.may_clash(self, rules: Rules) -> Bool {
  // Ways that have met again mustn't go on into two branches of one union.
  if @to_entry == @to_mark and not @is_negated { return false }

  match (rules.at(@to_entry).condition, rules.at(@to_mark).condition) {
    (_, :negation(_)) => false
    (:required(name), :inside(selector, _)) => selector is :key(:name(listed)) and listed == name
    (:inside(own, _), :inside(other, _)) => share_a_part(own, other)
    else => true
  }
}

// The rule that ranks higher goes on first, so that neither passes a place where the two ways meet.
fn Pair.onward(self, rules: Rules) -> List<Pair> {
  is_entry_higher = rules.ranks[Int(@to_entry)] > rules.ranks[Int(@to_mark)]
  (first, second) = (rules.at(@to_entry).condition, rules.at(@to_mark).condition)
  if second is :all(ids) | :any(ids) | :one(ids)
      and (not is_entry_higher or first is :required(_) | :inside(_, _)) {
    return ids.map(to_mark => Pair { ..self, to_mark })
  }

  match (first, second) {
    (:negation(inner), _) => [Pair { ..self, to_entry: inner, is_negated: not @is_negated }]
    (:inside(_, own), :inside(_, other)) => [
      Pair { ..self, to_entry: rules.resolved(own), to_mark: rules.resolved(other) },
    ]
    else => first.operands().map(to_entry => Pair { ..self, to_entry })
  }
}

fn share_a_part(a: Selector, b: Selector) -> Bool {
  if a is :key(key) { return b.selects(key) }
  if b is :key(key) { a.selects(key) } else { a.kind() == b.kind() }
}
