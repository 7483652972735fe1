// What an example tries on one rule. The value that it's tried on is the document's *focus*.

import ../schema/rules { Id, Rules }

pub type Aim =
  | at_limit  // At a bound, or as near inside it as the schema allows.
  | alternative(Int)  // Takes this branch of an anyOf or a oneOf, or this type or enum value.
  | present  // Has a member or an item that it could do without.
  | outside  // Breaks the constraint, and if it's a bound, by as little as the schema allows.
  | fraction  // Breaks the type "integer" with a number.
  | overlap  // Breaks a oneOf by matching several branches, where `outside` matches none.

pub fn Aim.breaks(self) -> Bool {
  match self {
    :at_limit | :alternative(_) | :present => false
    :outside | :fraction | :overlap => true
  }
}

pub data Probe { rule: Id, aim: Aim }

// Returns all the examples to try, in the order of the schema's rules.
pub fn all_probes(rules: Rules) -> List<Probe> {
  claim every probe in result {
    Int(probe.rule) < rules.list.size
      and (rules.list[probe.rule].role == :constraint or not probe.aim.breaks())
  }

  claim every id: Id, rule in rules.list {
    if rule.role == :constraint { result.has(Probe { rule: id, aim: :outside }) }
  }

  var probes = List<Probe>()
  for id: Id, rule in rules.list {
    match rule.role {
      :schema => probes.append(valid_probes(rules, id))
      :constraint => probes.append(invalid_probes(rules, id))
      :nothing | :applicator | :detail => {}
    }
  }

  probes
}

// Returns the valid examples that are worth building for the keywords of one subschema.
fn valid_probes(rules: Rules, schema: Id) -> List<Probe> {
  claim every probe in result { not probe.aim.breaks() }

  keywords = rules.at(schema).condition.operands()
  required = Set.of(keywords.filter_map(id => if rules.at(id).condition is :required(name) {
    name
  } else {
    none
  }))

  keywords.flat_map(rule => valid_aims(rules, rule, required).map(aim => Probe { rule, aim }))
}

fn valid_aims(rules: Rules, rule: Id, required: Set<Str>) -> List<Aim> {
  match rules.at(rule).condition {
    :bound(_) => [:at_limit]
    :any(branches) | :one(branches) if branches.size > 1 =>
      List.filled_by(branches.size, index => Aim.alternative(index))
    :inside(:key(:name(name)), _) if required.has(name) => []
    :inside(_, inner) if rules.at(inner).role != :nothing => [:present]
    else => []
  }
}

// Returns the ways to break a constraint.
fn invalid_probes(rules: Rules, rule: Id) -> List<Probe> {
  claim result.has(Probe { rule, aim: :outside })
  claim every probe in result { probe.rule == rule and probe.aim.breaks() }

  aims: List<Aim> = match rules.at(rule).condition {
    :any(branches) if branches.any(branch => is_integer_type(rules, branch)) => [
      :outside,
      :fraction,
    ]
    :one(branches) if branches.size > 1 => [:outside, :overlap]
    else => [:outside]
  }

  aims.map(aim => Probe { rule, aim })
}

// No other piece of a constraint asks for a multiple.
fn is_integer_type(rules: Rules, id: Id) -> Bool {
  rule = rules.at(id)
  rule.role == :detail
    and rule.condition.operands().any(part => rules.at(part).condition is :multiple_of(_))
}
