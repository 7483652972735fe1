// A *one-way* property is one that's `readOnly` or `writeOnly`. In OpenAPI 3.0, `required` holds
// for it only in a response, or only in a request. This finds where a schema requires one.

import graph { Graph }
import ./rules { Id, OneWay, Rules, Selector }

// The subschema with the keyword may be one that the property's own refers to, or has as a branch.
pub data OneWayProperty { name: Text, one_way: OneWay, stated_in: Id }

// An entry of `required`, and a one-way property of that name in the same object.
pub data Requirement { entry: Id, property: OneWayProperty }

// Returns the requirement whose entry was read first. `is_openapi_3_0` is asked about locations.
pub fn find_requirement(rules: Rules, is_openapi_3_0: fn(Str) -> Bool) -> Requirement? {
  is_one_way = rules.list.map(rule => rule.one_way is not none and is_openapi_3_0(rule.location))
  if not is_one_way.has(true) { return none }

  properties = one_way_properties(rules, is_one_way)
  names = Set.of(properties.filter_map(property => property?.name))
  is_entry = rules.list.map(
    rule => rule.role == :constraint
      and rule.condition is :required(name)
      and names.has(name)
      and is_openapi_3_0(rule.location)
  )

  applied = rules.graph()
  leads_to_entry = applied.ancestors(is_entry)
  leads_to_property = applied.ancestors(properties.map(property => property is not none))

  var requirements = List<Requirement>()
  for pair in pairs_toward(rules, leads_to_entry, leads_to_property) {
    if rules.at(pair.to_entry).condition is :required(_)
        and properties[Int(pair.to_property)] is some(property)
        and not pair.is_negated {
      requirements.push(Requirement { entry: pair.to_entry, property })
    }
  }

  requirements.min_by(requirement => Int(requirement.entry))
}

// Returns what each rule says, if it's a member of `properties` whose value is one-way.
fn one_way_properties(rules: Rules, is_one_way: [Bool]) -> List<OneWayProperty?> {
  held = Graph.of(rules.list, (edit edges, rule) => {
    if rule.condition is :negation(_) { return }
    for operand in rule.condition.operands() { edges.add(Int(operand)) }
  })

  schemas = List.filled_by(is_one_way.size, index => index).filter(index => is_one_way[index])

  // allow(slow-guard): it's checked once for a schema.
  sources = held.first_goal(schemas)
  rules.list.map(rule => {
    :inside(:key(:name(name)), inner) = rule.condition else return none
    stated_in = Id.at(rules.list, schemas[try sources[Int(inner)]])
    OneWayProperty { name, one_way: try rules.at(stated_in).one_way, stated_in }
  })
}

// Two rules that one value can be held to at once. One is on a route to an entry of `required`, and
// the other on a route to a one-way property.
data Pair {
  to_entry: Id,
  to_property: Id,
  is_negated: Bool = false,  // Whether the first is under an odd count of `not`s.
}

// Returns the pairs along any two such routes, from where they last part. That's at two keywords of
// a subschema, or at two parts of an `allOf`.
fn pairs_toward(rules: Rules, leads_to_entry: [Bool], leads_to_property: [Bool]) -> Set<Pair> {
  var starts = List<Pair>()
  for rule in rules.list {
    :all(parts) = rule.condition else continue
    toward_properties = parts.filter(part => leads_to_property[Int(part)])
    for to_entry in parts.filter(part => leads_to_entry[Int(part)]) {
      for to_property in toward_properties {
        pair = Pair { to_entry, to_property }
        if pair.may_join(rules) { starts.push(pair) }
      }
    }
  }

  graph.reachable(starts, pair => pair.next_pairs(rules).filter(next => {
    leads_to_entry[Int(next.to_entry)]
      and leads_to_property[Int(next.to_property)]
      and next.may_join(rules)
  }))
}

// Whether the two routes could still end at one name in one object.
fn Pair.may_join(self, rules: Rules) -> Bool {
  // Routes that have met again mustn't go on into two branches of one union.
  if @to_entry == @to_property and not @is_negated { return false }

  match (rules.at(@to_entry).condition, rules.at(@to_property).condition) {
    (_, :negation(_)) => false
    (:required(name), :inside(selector, _)) => selector is :key(:name(listed)) and listed == name
    (:inside(own, _), :inside(other, _)) => share_a_part(own, other)
    else => true
  }
}

// Returns the pairs that are one step further on.
fn Pair.next_pairs(self, rules: Rules) -> List<Pair> {
  match (rules.at(@to_entry).condition, rules.at(@to_property).condition) {
    // The routes only go into a part together, so that they stay on one value.
    (:inside(_, own), :inside(_, other)) => [
      Pair { ..self, to_entry: rules.resolved(own), to_property: rules.resolved(other) },
    ]
    // A route that has gone as far as it can on this value waits for the other.
    (:required(_) | :inside(_, _), _) => @step_to_property(rules)
    (_, :inside(_, _)) => @step_to_entry(rules)
    // Otherwise the rule that ranks higher goes first, so that neither passes where they meet.
    _ if rules.ranks[Int(@to_entry)] > rules.ranks[Int(@to_property)] => @step_to_entry(rules)
    else => @step_to_property(rules)
  }
}

fn Pair.step_to_entry(self, rules: Rules) -> List<Pair> {
  condition = rules.at(@to_entry).condition
  is_negated = if condition is :negation(_) { not @is_negated } else { @is_negated }
  condition.operands().map(to_entry => Pair { ..self, to_entry, is_negated })
}

fn Pair.step_to_property(self, rules: Rules) -> List<Pair> {
  rules.at(@to_property).condition.operands().map(to_property => Pair { ..self, to_property })
}

fn share_a_part(a: Selector, b: Selector) -> Bool {
  if a is :key(key) { return b.selects(key) }
  if b is :key(key) { a.selects(key) } else { a.kind() == b.kind() }
}
