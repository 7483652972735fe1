// What it means for an example to be right. Each is checked as the text that the caller gets, so a
// mistake in the search can't become a wrong example.

import ../document/pointer
import ../document/value { Value }
import ../schema/check { Waiver }
import ../schema/rules { Id, Rules }
import ./report { Example, Report }

pub fn is_valid(rules: Rules, document: Str) -> Bool {
  value = Value.parse(document) catch _ { return false }
  check.accepts(rules, rules.root(), value)
}

// Whether the document is invalid, and would be valid if one value were let off one constraint.
pub fn breaks_only(rules: Rules, constraint: Id, document: Str, path: Str) -> Bool {
  value = Value.parse(document) catch _ { return false }
  tokens = pointer.split(path) else return false
  not check.accepts(rules, rules.root(), value)
    and check.accepts(rules, rules.root(), value, Waiver { rule: constraint, path: tokens })
}

// Whether a document that we wrote is past what can be read back, as a number is if it's one digit
// longer than the longest limit.
pub fn is_unreadably_large(document: Str) -> Bool {
  _ = Value.parse(document) catch e { return e.cause != :not_json }
  false
}

pub spec fn breaks_only_its_label(rules: Rules, example: Example) -> Bool {
  any id: Id, rule in rules.list {
    rule.role == :constraint
      and rule.location == example.label.location
      and breaks_only(rules, id, example.document, example.path)
  }
}

pub spec fn accounts_for(report: Report, location: Str) -> Bool {
  report.invalid.any(example => example.label.location == location)
    or report.not_isolated.any(omission => omission.label.location == location)
}
