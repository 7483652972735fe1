// What each rule means, stated plainly for claims. None of this runs, and it calls none of the code
// that ./check and the search use, so a slip there can't change it.

import big
import ../document/number { Number }
import ../document/pointer
import ../document/value { Kind, Value }
import ../pattern/automaton { Pattern, matched }
import ../pattern/chars { CharSet }
import ./check { Waiver }
import ./rules { Bound, Id, Rules, Selector }
import ./vocabulary

pub spec fn meets(rules: Rules, id: Id, value: Value, waiver: Waiver?) -> Bool {
  decreases (value.height(), 1 + rules.rank(id))

  if waiver is some(waived) and waived.rule == id and waived.path.size == 0 { return true }

  rule = rules.list.get(Int(id)) else return false
  match rule.condition {
    :all(parts) => every part in parts { meets(rules, part, value, waiver) }
    :any(branches) => any branch in branches { meets(rules, branch, value, waiver) }
    :one(branches) => any chosen in 0..branches.size {
      every index, branch in branches { meets(rules, branch, value, waiver) == (index == chosen) }
    }
    :negation(inner) => not meets(rules, inner, value, waiver)
    :kind(kind) => has_kind(value, kind)
    :equals(expected) => is_same(value, expected)
    :bound(bound) => keeps(value, bound)
    :multiple_of(step) => if value is :number(number) { is_multiple(number, step) } else { true }
    :pattern(pattern) => if value is :string(text) {
      matches(pattern, text.chars.remaining())
    } else {
      true
    }
    :required(name) => if value is :object(members) { members.has(name) } else { true }
    :inside(selector, inner) => parts_meet(rules, selector, inner, value, waiver)
  }
}

pub spec fn parts_meet(
  rules: Rules,
  selector: Selector,
  id: Id,
  value: Value,
  waiver: Waiver?,
) -> Bool {
  decreases (value.height(), 0)

  match value {
    :object(members) => every name, member in members {
      if selects_member(selector, name) { meets(rules, id, member, below(waiver, name)) }
    }
    :array(items) => every index, item in items {
      if selects_item(selector, index) {
        meets(rules, id, item, below(waiver, signed_decimal(index)))
      }
    }
    else => true
  }
}

// A waiver follows its path into one part, and into no other.
pub spec fn below(waiver: Waiver?, token: [u8]) -> Waiver? {
  waived = try waiver
  if waived.path.size == 0 or waived.path[0].bytes != token { return none }
  Waiver { rule: waived.rule, path: waived.path[1..] }
}

pub spec fn has_kind(value: Value, kind: Kind) -> Bool {
  match kind {
    :null => value is :null
    :boolean => value is :boolean(_)
    :number => value is :number(_)
    :string => value is :string(_)
    :array => value is :array(_)
    :object => value is :object(_)
  }
}

pub spec fn is_same(value: Value, expected: Value) -> Bool {
  match (value, expected) {
    (:null, :null) => true
    (:boolean(a), :boolean(b)) => a == b
    (:string(a), :string(b)) => a == b
    (:number(a), :number(b)) =>
      a.scaled(max(a.places, b.places)) == b.scaled(max(a.places, b.places))
    else => false
  }
}

pub spec fn keeps(value: Value, bound: Bound) -> Bool {
  match (bound.kind, value) {
    (:number, :number(number)) => {
      places = max(number.places, bound.limit.places)
      is_within(number.scaled(places), bound, bound.limit.scaled(places))
    }
    (:string, :string(text)) => keeps_count(text.char_count(), bound)
    (:array, :array(items)) => keeps_count(items.size, bound)
    (:object, :object(members)) => keeps_count(members.size, bound)
    else => true
  }
}

spec fn keeps_count(count: Int, bound: Bound) -> Bool {
  places = bound.limit.places
  is_within(count * big.power(10, places), bound, bound.limit.scaled(places))
}

spec fn is_within(amount: Int, bound: Bound, limit: Int) -> Bool {
  match (bound.side, bound.is_exclusive) {
    (:lower, false) => amount >= limit
    (:lower, true) => amount > limit
    (:upper, false) => amount <= limit
    (:upper, true) => amount < limit
  }
}

pub spec fn is_multiple(number: Number, step: Number) -> Bool {
  places = max(number.places, step.places)
  step.scaled(places) > 0 and number.scaled(places) % step.scaled(places) == 0
}

// A string matches if some path through the pattern's states takes all of its characters.
pub spec fn matches(pattern: Pattern, text: [Char]) -> Bool {
  if text.size == 0 { return pattern.matches_empty }
  pattern.start is some(start) and has_path(pattern, start, text)
}

pub spec fn has_path(pattern: Pattern, id: Int, text: [Char]) -> Bool {
  decreases (text.size, pattern.ranks.get(id) else 0)

  if text.size == 0 { return false }
  if id == matched { return true }
  state = pattern.states.get(id) else return false
  match state {
    :fork(targets) => any target in targets { has_path(pattern, target, text) }
    :step(step) => is_among(text[0], step.chars)
      and if text.size == 1 {
        step.may_end
      } else {
        step.next is some(next) and has_path(pattern, next, text[1..])
      }
  }
}

pub spec fn is_among(char: Char, chars: CharSet) -> Bool {
  any span in chars.spans { span.first <= Int(char) <= span.last }
}

pub spec fn selects_member(selector: Selector, name: Text) -> Bool {
  match selector {
    :key(key) => key is :name(selected) and name == selected
    :names_except(names) => not names.has(name)
    :indexes_from(_) => false
  }
}

pub spec fn selects_item(selector: Selector, index: Int) -> Bool {
  match selector {
    :key(key) => key is :index(selected) and index == selected
    :names_except(_) => false
    :indexes_from(first) => index >= first
  }
}

// Whether a root in a text points to an object that isn't a schema.
pub spec fn points_to_other_object(source: Str, root: Str) -> Bool {
  document = Value.parse(source) catch _ { return false }
  fragment = root.strip_prefix("#") else return false
  target = fragment.percent_decode() else return false
  tokens = pointer.split(target) else return false
  document.at(tokens) is some(value) and is_other_object(value)
}

// The reader uses the same vocabulary, so it's left to tests to say that its names are right.
pub spec fn is_other_object(value: Value) -> Bool {
  :object(members) = value else return false
  (any name, _ in members { vocabulary.is_unknown(name) })
    and every name, _ in members { not vocabulary.restricts_documents(name) }
}
