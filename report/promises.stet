// What a report promises, stated plainly for claims. None of this runs.

import ../document/pointer
import ../document/value { Value }
import ../pattern/automaton { Pattern }
import ../pattern/slip { Slip }
import ../schema/check { Waiver }
import ../schema/meaning { has_kind, matches, meets, selects_item, selects_member }
import ../schema/rules { Condition, Id, Rules, Selector }
import ../search/probe { Aim, Probe }
import ./report { Example, Omission, Report }

pub spec fn is_valid(rules: Rules, document: Str) -> Bool {
  value = Value.parse(document) catch _ { return false }
  meets(rules, rules.root(), value, none)
}

pub spec fn is_valid_example(rules: Rules, example: Example) -> Bool {
  is_valid(rules, example.document) and is_true_to_its_label(rules, example)
}

pub spec fn is_invalid_example(rules: Rules, example: Example) -> Bool {
  not is_valid(rules, example.document) and is_true_to_its_label(rules, example)
}

// Whether the example does what its label says, to the rule that its label names.
spec fn is_true_to_its_label(rules: Rules, example: Example) -> Bool {
  aim = example.label.aim else return false
  any id: Id, rule in rules.list {
    rule.location == example.label.location
      and (rule.role == :constraint or not is_breaking(aim))
      and is_true_to(rules, Probe { rule: id, aim }, example.document, example.path)
  }
}

pub spec fn is_true_to(rules: Rules, probe: Probe, document: Str, path: Str) -> Bool {
  value = Value.parse(document) catch _ { return false }
  tokens = pointer.split(path) else return false
  meets(rules, rules.root(), value, none) == not is_breaking(probe.aim)
    and leads_to_focus(rules, rules.root(), value, probe, tokens)
}

pub spec fn is_breaking(aim: Aim) -> Bool { aim is :outside | :fraction | :overlap | :near_miss(_) }

// Whether a chain of rules that are all met leads from this one to the probe's, and holds the value
// at the path to it. So that rule isn't under a `not`, or in a branch that the document doesn't
// take.
pub spec fn leads_to_focus(rules: Rules, id: Id, value: Value, probe: Probe, path: [Text]) -> Bool {
  decreases (path.size, rules.rank(id))

  if not meets(rules, id, value, waiver_at(probe, path)) { return false }
  if id == probe.rule and path.size == 0 { return shows(rules, probe, value) }

  rule = rules.list.get(Int(id)) else return false
  match rule.condition {
    :all(ids) | :any(ids) | :one(ids) => any next in ids {
      leads_to_focus(rules, next, value, probe, path)
    }
    :inside(selector, inner) if path.size > 0 => match value {
      :object(members) => selects_member(selector, path[0])
        and members.get(path[0]) is some(member)
        and leads_to_focus(rules, inner, member, probe, path[1..])
      :array(items) => any index, item in items {
        signed_decimal(index) == path[0].bytes
          and selects_item(selector, index)
          and leads_to_focus(rules, inner, item, probe, path[1..])
      }
      else => false
    }
    else => false
  }
}

// An invalid example is let off one rule at one place, and has to meet all else.
pub spec fn waiver_at(probe: Probe, path: [Text]) -> Waiver? {
  if is_breaking(probe.aim) { Waiver { rule: probe.rule, path } } else { none }
}

// Whether the focus does what the aim says. How near it is to a limit isn't part of this.
pub spec fn shows(rules: Rules, probe: Probe, focus: Value) -> Bool {
  rule = rules.list.get(Int(probe.rule)) else return false
  is_broken = not meets(rules, probe.rule, focus, none)
  match (probe.aim, rule.condition) {
    (:at_limit, :bound(bound)) => has_kind(focus, bound.kind)
    (:shortest | :longest, :pattern(_)) => has_kind(focus, :string)
    (:alternative(index), :any(branches) | :one(branches)) =>
      branches.get(index) is some(branch) and meets(rules, branch, focus, none)
    (:present, :inside(selector, _)) => has_selected_part(focus, selector)
    (:outside, :one(branches)) => every branch in branches { not meets(rules, branch, focus, none) }
    (:outside, _) => is_broken
    (:fraction, _) => is_broken and focus is :number(number) and number.places > 0
    (:near_miss(slip), :pattern(pattern)) =>
      is_broken and focus is :string(text) and is_near_miss(pattern, slip, text.chars.remaining())
    (:overlap, :one(branches)) => is_broken
      and any branch in branches { meets(rules, branch, focus, none) }
    else => false
  }
}

pub spec fn is_near_miss(pattern: Pattern, slip: Slip, text: [Char]) -> Bool {
  any origin: List<Char> { matches(pattern, origin) and is_made_by(slip, origin, text) }
}

pub spec fn is_made_by(slip: Slip, origin: [Char], text: [Char]) -> Bool {
  origin.size > 0 and match slip {
    :changed => text.size == origin.size and any changed in 0..text.size {
      every at in 0..text.size { (text[at] != origin[at]) == (at == changed) }
    }
    :dropped => text == origin[..origin.size - 1]
    :doubled => text == origin + [origin[origin.size - 1]]
  }
}

pub spec fn has_selected_part(value: Value, selector: Selector) -> Bool {
  match value {
    :object(members) => any name, _ in members { selects_member(selector, name) }
    :array(items) => range_list(0, items.size).any(index => selects_item(selector, index))
    else => false
  }
}

// Each constraint has an invalid example or is listed as not isolated, and never both.
pub spec fn isolates_or_lists_each_constraint(rules: Rules, report: Report) -> Bool {
  every rule in rules.list {
    is_listed = any omission in report.not_isolated { omission.label.location == rule.location }
    rule.role != :constraint or mentions(report.invalid, rule.location) != is_listed
  }
}

// Each example that the schema calls for is in the report, or is listed with the reason it isn't.
pub spec fn leaves_nothing_out(rules: Rules, report: Report) -> Bool {
  every id: Id, _ in rules.list {
    every probe: Probe {
      if calls_for(rules, id, probe) { reports(report, rules.list[probe.rule].location, probe.aim) }
    }
  }
}

pub spec fn reports(report: Report, location: Str, aim: Aim) -> Bool {
  has_omission(report.not_reached, location, aim)
    or if is_breaking(aim) {
      has_example(report.invalid, location, aim) or has_omission(report.not_isolated, location, aim)
    } else {
      has_example(report.valid, location, aim)
    }
}

// A constraint calls for its own invalid examples, and a subschema for its keywords' valid ones.
pub spec fn calls_for(rules: Rules, id: Id, probe: Probe) -> Bool {
  rule = rules.list.get(Int(id)) else return false
  probed = rules.list.get(Int(probe.rule)) else return false
  match (rule.role, rule.condition) {
    (:constraint, _) => probe.rule == id and is_way_to_break(rules, rule.condition, probe.aim)
    (:schema, :all(keywords)) =>
      keywords.has(probe.rule) and is_worth_showing(rules, keywords, probed.condition, probe.aim)
    else => false
  }
}

pub spec fn is_way_to_break(rules: Rules, condition: Condition, aim: Aim) -> Bool {
  match (aim, condition) {
    (:outside, _) | (:near_miss(_), :pattern(_)) => true
    (:overlap, :one(branches)) => branches.size > 1
    (:fraction, :any(types)) => any id in types { is_integer_type(rules, id) }
    else => false
  }
}

// The reader makes "integer" a piece of its `type`, which asks for a number and a multiple of 1.
pub spec fn is_integer_type(rules: Rules, id: Id) -> Bool {
  rule = rules.list.get(Int(id)) else return false
  rule.role == :detail and rule.condition is :all(parts) and any part in parts {
    rules.list.get(Int(part)) is some(piece) and piece.condition is :multiple_of(_)
  }
}

// A valid example is owed for each limit, each end of a pattern's lengths, each of several
// alternatives, and each part that its subschema neither requires nor forbids.
pub spec fn is_worth_showing(rules: Rules, keywords: [Id], condition: Condition, aim: Aim) -> Bool {
  match (aim, condition) {
    (:at_limit, :bound(_)) | (:shortest, :pattern(_)) => true
    (:longest, :pattern(pattern)) => pattern.longest() is not none
    (:alternative(index), :any(branches) | :one(branches)) =>
      branches.size > 1 and 0 <= index < branches.size
    (:present, :inside(selector, inner)) => rules.list.get(Int(inner)) is some(schema)
      and schema.role != :nothing
      and not (selector is :key(:name(name)) and requires(rules, keywords, name))
    else => false
  }
}

pub spec fn requires(rules: Rules, keywords: [Id], name: Text) -> Bool {
  any keyword in keywords {
    rules.list.get(Int(keyword)) is some(rule)
      and rule.condition is :required(required)
      and required == name
  }
}

pub spec fn mentions(examples: [Example], location: Str) -> Bool {
  any example in examples { example.label.location == location }
}

pub spec fn has_example(examples: [Example], location: Str, aim: Aim) -> Bool {
  any example in examples {
    example.label.location == location and example.label.aim == aim
  }
}

pub spec fn has_omission(omissions: [Omission], location: Str, aim: Aim) -> Bool {
  any omission in omissions {
    omission.label.location == location and omission.label.aim == aim
  }
}
