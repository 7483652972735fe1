// Checks a value against a schema's rules.

import ../document/value { Value }
import ./meaning
import ./rules { Bound, Id, Key, Rules, Scalar, Selector }

// Lets one value off one rule. The path leads to that value from the one that's being checked.
pub data Waiver { rule: Id, path: [Text] }

// Returns the waiver as it applies to a part of the value, if it does.
fn Waiver.within(self, key: Key) -> Waiver? {
  if (try @path.first()) == key.token() { Waiver { rule: @rule, path: @path[1..] } } else { none }
}

pub fn accepts(rules: Rules, id: Id, value: Value, waiver: Waiver? = none) -> Bool {
  claim result == meaning.meets(rules, id, value, waiver)
  claim terminates

  var memo = Memo {}
  meets(rules, id, value, waiver, edit memo)
}

// The verdicts so far on a value and its parts. References let many routes lead to one subschema,
// and checking it again for each would take exponential time.
pub data Memo {
  verdicts: Map<Id, Bool> = Map(),
  parts: Map<Key, Memo> = Map(),
  visits: Size = 0,  // The work of matching patterns against the value itself.
}

// allow(may-not-terminate): it's no deeper than its value.
pub fn Memo.all_visits(self) -> Size {
  var visits = @visits
  for _, part in @parts { visits += part.all_visits() }
  visits
}

pub spec fn Memo.is_right(self, rules: Rules, value: Value, waiver: Waiver?) -> Bool {
  decreases value.height()

  (every id, verdict in @verdicts { verdict == meaning.meets(rules, id, value, waiver) })
    and every key, memo in @parts {
      if key.part_of(value) is some(part) { memo.is_right(rules, part, waiver_for(key, waiver)) }
    }
}

pub spec fn waiver_for(key: Key, waiver: Waiver?) -> Waiver? {
  match key {
    :name(name) => meaning.below(waiver, name)
    :index(index) => meaning.below(waiver, signed_decimal(index))
  }
}

// Like `accepts`, for a caller that asks about one value and one waiver many times.
// allow(deep-input): the reader limits the chain of rules on one value, and how deep values nest.
pub fn meets(rules: Rules, id: Id, value: Value, waiver: Waiver?, edit memo: Memo) -> Bool {
  proved require memo.is_right(rules, value, waiver)
  claim memo.is_right(rules, value, waiver)
  claim result == meaning.meets(rules, id, value, waiver)
  claim terminates
  decreases (value.height(), 2 + rules.rank(id))

  if waiver is some(waived) and waived.rule == id and waived.path.is_empty() { return true }

  rule = rules.at(id)
  match rule.condition {
    :all([target]) if rule.role == :applicator => {
      if memo.verdicts.get(target) is some(known) { return known }
      verdict = meets(rules, target, value, waiver, edit memo)
      memo.verdicts[target] = verdict
      verdict
    }
    :all(parts) => parts.all(part => meets(rules, part, value, waiver, edit memo))
    :any(branches) => branches.any(branch => meets(rules, branch, value, waiver, edit memo))
    :one(branches) => {
      var chosen: Size? = none
      for index, branch in branches {
        invariant if chosen is some(at) { at < index }
        invariant every at, earlier in branches[..index] {
          meaning.meets(rules, earlier, value, waiver) == (at == chosen)
        }

        if not meets(rules, branch, value, waiver, edit memo) { continue }
        if chosen is not none { return false }
        chosen = index
      }

      chosen is not none
    }
    :negation(inner) => not meets(rules, inner, value, waiver, edit memo)
    :kind(kind) => value.kind() == kind
    :equals(expected) => is_same(value, expected)
    :bound(bound) => keeps(value, bound)
    :multiple_of(step) => if value is :number(number) { number.is_multiple_of(step) } else { true }
    :pattern(pattern) => if value is :string(text) {
      pattern.matches(text.char_list(), edit memo.visits)
    } else {
      true
    }
    :required(name) => if value is :object(members) { members.has(name) } else { true }
    :inside(selector, inner) => parts_meet(rules, selector, inner, value, waiver, edit memo)
  }
}

fn is_same(value: Value, expected: Scalar) -> Bool {
  claim result == meaning.is_same(value, expected)

  proof if value is :number(a) and expected is :number(b) { a.equals_by_value(b) }
  value == expected
}

fn keeps(value: Value, bound: Bound) -> Bool {
  claim result == meaning.keeps(value, bound)

  value.kind() != bound.kind or bound.admits(value.measure() else return true)
}

// Whether each part that's selected meets a rule.
fn parts_meet(
  rules: Rules,
  selector: Selector,
  id: Id,
  value: Value,
  waiver: Waiver?,
  edit memo: Memo,
) -> Bool {
  proved require memo.is_right(rules, value, waiver)
  claim memo.is_right(rules, value, waiver)
  claim result == meaning.parts_meet(rules, selector, id, value, waiver)
  decreases (value.height(), 1)

  if selector is :key(key) { return part_meets(rules, id, key, value, waiver, edit memo) }

  match value {
    :object(members) => for name, _ in members {
      if selector.selects(:name(name))
          and not part_meets(rules, id, :name(name), value, waiver, edit memo) {
        return false
      }
    }
    :array(items) => for index in 0..items.size {
      if selector.selects(:index(index))
          and not part_meets(rules, id, :index(index), value, waiver, edit memo) {
        return false
      }
    }
    else => {}
  }

  true
}

fn part_meets(
  rules: Rules,
  id: Id,
  key: Key,
  value: Value,
  waiver: Waiver?,
  edit memo: Memo,
) -> Bool {
  proved require memo.is_right(rules, value, waiver)
  claim memo.is_right(rules, value, waiver)
  claim result
    == if key.part_of(value) is some(part) {
      meaning.meets(rules, id, part, waiver_for(key, waiver))
    } else {
      true
    }

  decreases (value.height(), 0)

  part = key.part_of(value) else return true
  edit inner_memo = memo.parts.get_or_insert(key, Memo {})
  meets(rules, id, part, waiver?.within(key), edit inner_memo)
}
