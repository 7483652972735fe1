// What an example tries on one rule. The value that it's tried on is the document's *focus*.

import ../pattern/slip { Slip }
import ../report/promises
import ../schema/rules { Id, Rules }

pub type Aim =
  | at_limit  // At a bound, or as near inside it as the schema allows.
  | alternative(Int)  // Takes this branch of an anyOf or a oneOf, or this type or enum value.
  | present  // Has a member or an item that it could do without.
  | outside  // Breaks the constraint, and if it's a bound, by as little as the schema allows.
  | fraction  // Breaks the type "integer" with a number.
  | overlap  // Breaks a oneOf by matching several branches, where `outside` matches none.
  | shortest  // Is the shortest match of a pattern that the schema allows.
  | longest  // Is the longest.
  | near_miss(Slip)  // Breaks a pattern with what this slip makes of one of its matches.

pub fn Aim.breaks(self) -> Bool {
  match self {
    :at_limit | :alternative(_) | :present | :shortest | :longest => false
    :outside | :fraction | :overlap | :near_miss(_) => true
  }
}

pub data Probe { rule: Id, aim: Aim }

// Returns all the examples to try, in the order of the schema's rules.
pub fn all_probes(rules: Rules) -> List<Probe> {
  claim every probe in result {
    Int(probe.rule) < rules.list.size
      and (rules.list[probe.rule].role == :constraint or not probe.aim.breaks())
  }

  claim every id: Id, _ in rules.list { has_all_for(result, rules, id) }

  var probes = List<Probe>()
  for id: Id, rule in rules.list {
    match rule.role {
      :schema => probes.append(valid_probes(rules, id))
      :constraint => probes.append(invalid_probes(rules, id))
      :nothing | :applicator | :detail => {}
    }
  }

  probes
}

spec fn has_all_for(probes: [Probe], rules: Rules, id: Id) -> Bool {
  every probe: Probe {
    if promises.calls_for(rules, id, probe) { probes.has(probe) }
  }
}

// Returns the valid examples that are worth building for the keywords of one subschema.
fn valid_probes(rules: Rules, schema: Id) -> List<Probe> {
  claim every probe in result { Int(probe.rule) < rules.list.size and not probe.aim.breaks() }
  claim if rules.at(schema).role == :schema { has_all_for(result, rules, schema) }

  :all(keywords) = rules.at(schema).condition else panic("a subschema is a list of keywords")
  required = required_names(rules, keywords)
  var probes = List<Probe>()
  for index, rule in keywords {
    invariant every probe: Probe {
      if keywords[..index].has(probe.rule)
          and promises.calls_for(rules, schema, probe)
          and rules.at(schema).role == :schema {
        probes.has(probe)
      }
    }

    probes.append(keyword_probes(rules, rule, required, proof_only(keywords)))
  }

  probes
}

fn required_names(rules: Rules, keywords: [Id]) -> Set<Text> {
  claim every name in result { promises.requires(rules, keywords, name) }

  var names = Set<Text>()
  for keyword in keywords {
    if rules.at(keyword).condition is :required(name) { names.add(name) }
  }

  names
}

// Returns the valid examples for one keyword. Its subschema requires the names in `required`.
fn keyword_probes(
  rules: Rules,
  rule: Id,
  required: Set<Text>,
  siblings: ProofOnly<List<Id>>,
) -> List<Probe> {
  proved require every name in required { promises.requires(rules, siblings, name) }
  claim every probe in result { Int(probe.rule) < rules.list.size and not probe.aim.breaks() }
  claim every aim: Aim {
    if promises.is_worth_showing(rules, siblings, rules.at(rule).condition, aim) {
      result.has(Probe { rule, aim })
    }
  } by {
    if aim is :alternative(index) and 0 <= index < result.size { prove result[index].rule == rule }
  }

  aims: List<Aim> = match rules.at(rule).condition {
    :bound(_) => [:at_limit]
    :pattern(pattern) => if pattern.longest() is none { [:shortest] } else { [:shortest, :longest] }
    :any(branches) | :one(branches) if branches.size > 1 =>
      List.filled_by(branches.size, index => Aim.alternative(index))
    :inside(:key(:name(name)), _) if required.has(name) => []
    :inside(_, inner) if rules.at(inner).role != :nothing => [:present]
    else => []
  }

  aims.map(aim => Probe { rule, aim })
}

// Returns the ways to break a constraint.
fn invalid_probes(rules: Rules, rule: Id) -> List<Probe> {
  claim every aim: Aim {
    if promises.is_way_to_break(rules, rules.at(rule).condition, aim) {
      result.has(Probe { rule, aim })
    }
  }

  claim every probe in result { probe.rule == rule and probe.aim.breaks() }

  aims: List<Aim> = match rules.at(rule).condition {
    :any(branches) if branches.any(branch => is_integer_type(rules, branch)) => [
      :outside,
      :fraction,
    ]
    :one(branches) if branches.size > 1 => [:outside, :overlap]
    :pattern(_) => [:outside, :near_miss(:changed), :near_miss(:dropped), :near_miss(:doubled)]
    else => [:outside]
  }

  aims.map(aim => Probe { rule, aim })
}

// No other piece of a constraint asks for a multiple.
fn is_integer_type(rules: Rules, id: Id) -> Bool {
  rule = rules.at(id)
  rule.role == :detail
    and rule.condition.operands().any(part => rules.at(part).condition is :multiple_of(_))
}
