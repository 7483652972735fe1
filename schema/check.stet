// Checks a value against a schema's rules.

import ../document/value { Value }
import ./rules { Id, Key, Rules, Selector }

// Lets one value off one rule. The path leads to that value from the one that's being checked.
pub data Waiver { rule: Id, path: [Text] }

// Returns the waiver as it applies to a part of the value, if it does.
fn Waiver.within(self, key: Key) -> Waiver? {
  if (try @path.first()) == key.token() { Waiver { rule: @rule, path: @path[1..] } } else { none }
}

pub fn accepts(rules: Rules, id: Id, value: Value, waiver: Waiver? = none) -> Bool {
  var memo = Memo {}
  meets(rules, id, value, waiver, edit memo)
}

// The verdicts so far on a value and its parts. References let many routes lead to one subschema,
// and checking it again for each would take exponential time.
type Memo { verdicts: Map<Id, Bool> = Map(), parts: Map<Key, Memo> = Map() }

// allow(may-not-terminate): the reader limits each value's chain of rules, and values are finite.
fn meets(rules: Rules, id: Id, value: Value, waiver: Waiver?, edit memo: Memo) -> Bool {
  if waiver is some(waived) and waived.rule == id and waived.path.is_empty() { return true }

  rule = rules.at(id)
  match rule.condition {
    :all([target]) if rule.role == :applicator => {
      if memo.verdicts.get(target) is some(known) { return known }
      verdict = meets(rules, target, value, waiver, edit memo)
      memo.verdicts[target] = verdict
      verdict
    }
    :all(parts) => parts.all(part => meets(rules, part, value, waiver, edit memo))
    :any(branches) => branches.any(branch => meets(rules, branch, value, waiver, edit memo))
    :one(branches) => branches.count(branch => meets(rules, branch, value, waiver, edit memo)) == 1
    :negation(inner) => not meets(rules, inner, value, waiver, edit memo)
    :kind(kind) => value.kind() == kind
    :equals(expected) => value == expected
    :bound(bound) => value.kind() != bound.kind or value.measure() is some(n) and bound.admits(n)
    :multiple_of(step) => if value is :number(number) { number.is_multiple_of(step) } else { true }
    :required(name) => if value is :object(members) { members.has(name) } else { true }
    :inside(selector, inner) => all_selected(value, selector, (key, part) => {
      edit inner_memo = memo.parts.get_or_insert(key, Memo {})
      meets(rules, inner, part, waiver?.within(key), edit inner_memo)
    })
  }
}

fn all_selected(value: Value, selector: Selector, test: fn(Key, Value) -> Bool) -> Bool {
  match value {
    :object(members) => {
      if selector is :key(key) and key is :name(name) {
        return test(key, members.get(name) else return true)
      }

      members.all((name, member) => not selector.selects(:name(name)) or test(:name(name), member))
    }
    :array(items) => {
      for index, item in items {
        if selector.selects(:index(index)) and not test(:index(index), item) { return false }
      }

      true
    }
    else => true
  }
}
