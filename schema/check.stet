// Checks a value against a schema's rules.

import ../document/value { Value }
import ./rules { Id, Key, Rules, Selector }

// Lets one value off one rule. The path leads to that value from the one that's being checked.
pub data Waiver { rule: Id, path: [Text] }

// Returns the waiver as it applies to a part of the value, if it does.
fn Waiver.within(self, key: Key) -> Waiver? {
  if (try @path.first()) == key.token() { Waiver { rule: @rule, path: @path[1..] } } else { none }
}

pub fn accepts(rules: Rules, id: Id, value: Value, waiver: Waiver? = none) -> Bool {
  claim terminates

  var memo = Memo {}
  meets(rules, id, value, waiver, edit memo)
}

// The verdicts so far on a value and its parts. References let many routes lead to one subschema,
// and checking it again for each would take exponential time.
type Memo { verdicts: Map<Id, Bool> = Map(), parts: Map<Key, Memo> = Map() }

// allow(deep-input): the reader limits the chain of rules on one value, and how deep values nest.
fn meets(rules: Rules, id: Id, value: Value, waiver: Waiver?, edit memo: Memo) -> Bool {
  claim terminates
  decreases (value.height(), 2 + rules.rank(id))

  if waiver is some(waived) and waived.rule == id and waived.path.is_empty() { return true }

  rule = rules.at(id)
  match rule.condition {
    :all([target]) if rule.role == :applicator => {
      if memo.verdicts.get(target) is some(known) { return known }
      verdict = meets(rules, target, value, waiver, edit memo)
      memo.verdicts[target] = verdict
      verdict
    }
    :all(parts) => parts.all(part => meets(rules, part, value, waiver, edit memo))
    :any(branches) => branches.any(branch => meets(rules, branch, value, waiver, edit memo))
    :one(branches) => branches.count(branch => meets(rules, branch, value, waiver, edit memo)) == 1
    :negation(inner) => not meets(rules, inner, value, waiver, edit memo)
    :kind(kind) => value.kind() == kind
    :equals(expected) => value == expected
    :bound(bound) => value.kind() != bound.kind or value.measure() is some(n) and bound.admits(n)
    :multiple_of(step) => if value is :number(number) { number.is_multiple_of(step) } else { true }
    :required(name) => if value is :object(members) { members.has(name) } else { true }
    :inside(selector, inner) => parts_meet(rules, selector, inner, value, waiver, edit memo)
  }
}

// Whether each part that's selected meets a rule.
fn parts_meet(
  rules: Rules,
  selector: Selector,
  id: Id,
  value: Value,
  waiver: Waiver?,
  edit memo: Memo,
) -> Bool {
  decreases (value.height(), 1)

  if selector is :key(key) { return part_meets(rules, id, key, value, waiver, edit memo) }

  match value {
    :object(members) => for name, _ in members {
      if selector.selects(:name(name))
          and not part_meets(rules, id, :name(name), value, waiver, edit memo) {
        return false
      }
    }
    :array(items) => for index in 0..items.size {
      if selector.selects(:index(index))
          and not part_meets(rules, id, :index(index), value, waiver, edit memo) {
        return false
      }
    }
    else => {}
  }

  true
}

fn part_meets(
  rules: Rules,
  id: Id,
  key: Key,
  value: Value,
  waiver: Waiver?,
  edit memo: Memo,
) -> Bool {
  decreases (value.height(), 0)

  part = key.part_of(value) else return true
  edit inner_memo = memo.parts.get_or_insert(key, Memo {})
  meets(rules, id, part, waiver?.within(key), edit inner_memo)
}
