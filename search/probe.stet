// What an example tries on one rule. The value that it's tried on is the document's *focus*.

import ../schema/rules { Id, Rules }

pub type Aim =
  | at_limit          // At a bound, or as near inside it as the schema allows.
  | alternative(Int)  // Takes this branch of an anyOf or a oneOf, or this type or enum value.
  | present           // Has a member or an item that it could do without.

pub data Probe { rule: Id, aim: Aim }

// Returns all that's worth trying on the keywords of one subschema.
pub fn probes(rules: Rules, schema: Id) -> List<Probe> {
  keywords = rules.at(schema).condition.operands()
  required = Set.of(keywords.filter_map(id => if rules.at(id).condition is :required(name) {
    name
  } else {
    none
  }))

  keywords.flat_map(rule => aims(rules, rule, required).map(aim => Probe { rule, aim }))
}

fn aims(rules: Rules, rule: Id, required: Set<Str>) -> List<Aim> {
  match rules.at(rule).condition {
    :bound(_) => [:at_limit]
    :any(branches) | :one(branches) if branches.size > 1 =>
      List.filled_by(branches.size, index => Aim.alternative(index))
    :inside(:key(:name(name)), _) if required.has(name) => []
    :inside(_, inner) if rules.at(inner).role != :nothing => [:present]
    else => []
  }
}
