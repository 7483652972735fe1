// Checks that a document keeps its ./promises. Each is checked as the text that the caller gets, so
// a mistake in the search can't become a wrong example.

import ../document/pointer
import ../document/value { Value }
import ../pattern/automaton { Pattern }
import ../pattern/slip { Slip, find_origin }
import ../schema/check { Memo, Waiver }
import ../schema/meaning
import ../schema/rules { Id, Key, Rules, Selector }
import ../search/probe { Probe }
import ./promises

pub fn is_valid(rules: Rules, document: Str) -> Bool {
  claim result == promises.is_valid(rules, document)

  value = Value.parse(document) catch _ { return false }
  check.accepts(rules, rules.root(), value)
}

// Whether the document does what the probe asks at the path, and breaks nothing else.
pub fn is_true_to(rules: Rules, probe: Probe, document: Str, path: Str) -> Bool {
  claim if result { promises.is_true_to(rules, probe, document, path) }

  value = Value.parse(document) catch _ { return false }
  tokens = pointer.split(path) else return false
  if probe.aim.breaks() and check.accepts(rules, rules.root(), value) { return false }

  var memo = Memo {}, dead_ends = DeadEnds()
  check.meets(rules, rules.root(), value, waiver_at(probe, tokens), edit memo)
    and leads_to_focus(rules, rules.root(), value, probe, tokens, edit memo, edit dead_ends)
}

// Whether a document that we wrote is past what can be read back, as a number is if it's one digit
// longer than the longest limit.
pub fn is_unreadably_large(document: Str) -> Bool {
  _ = Value.parse(document) catch e { return e.cause != :not_json }
  false
}

fn waiver_at(probe: Probe, path: [Text]) -> Waiver? {
  if probe.aim.breaks() { Waiver { rule: probe.rule, path } } else { none }
}

// The subschemas that don't lead to the focus, each with how much of the path was left. References
// let exponentially many routes meet at one.
type DeadEnds = Set<(Id, Size)>

// Takes it as given that the value meets this rule, so only a branch on the way has to be checked.
// allow(deep-input): the reader limits the chain of rules on one value, and how deep values nest.
fn leads_to_focus(
  rules: Rules,
  id: Id,
  value: Value,
  probe: Probe,
  path: [Text],
  edit memo: Memo,
  edit dead_ends: DeadEnds,
) -> Bool {
  spec waiver = promises.waiver_at(probe, path)
  proved require memo.is_right(rules, value, waiver)
  claim memo.is_right(rules, value, waiver)
  claim if result and meaning.meets(rules, id, value, waiver) {
    promises.leads_to_focus(rules, id, value, probe, path)
  }

  claim terminates
  decreases (path.size, rules.rank(id))

  if id == probe.rule and path.is_empty() { return shows(rules, probe, value) }

  rule = rules.at(id)
  match rule.condition {
    :all([target]) if rule.role == :applicator => {
      if dead_ends.has((target, path.size)) { return false }
      if leads_to_focus(rules, target, value, probe, path, edit memo, edit dead_ends) {
        return true
      }

      dead_ends.add((target, path.size))
    }
    :all(parts) => for part in parts {
      if leads_to_focus(rules, part, value, probe, path, edit memo, edit dead_ends) { return true }
    }
    :any(branches) | :one(branches) => for branch in branches {
      if leads_to_focus(rules, branch, value, probe, path, edit memo, edit dead_ends)
          and check.meets(rules, branch, value, waiver_at(probe, path), edit memo) {
        return true
      }
    }
    :inside(selector, inner) if not path.is_empty() => {
      key = selected_key(value, selector, path[0]) else return false
      part = key.part_of(value) else return false
      edit inner_memo = memo.parts.get_or_insert(key, Memo {})
      return leads_to_focus(rules, inner, part, probe, path[1..], edit inner_memo, edit dead_ends)
    }
    else => {}
  }

  false
}

// Returns the key that a pointer's token stands for in a value, if the selector selects it.
fn selected_key(value: Value, selector: Selector, token: Text) -> Key? {
  key: Key = if value is :array(_) { :index(try token.to_int()) } else { :name(token) }
  if selector.selects(key) and key.token() == token { key } else { none }
}

// Whether the focus does what the probe asks.
pub fn shows(rules: Rules, probe: Probe, focus: Value) -> Bool {
  claim if result { promises.shows(rules, probe, focus) }

  match (probe.aim, rules.at(probe.rule).condition) {
    (:at_limit, :bound(bound)) => focus.kind() == bound.kind
    (:shortest | :longest, :pattern(_)) => focus is :string(_)
    (:alternative(index), :any(branches) | :one(branches)) =>
      check.accepts(rules, branches.get(index) else return false, focus)
    (:present, :inside(selector, _)) => has_selected_part(focus, selector)
    (:outside, :one(branches)) => not branches.any(branch => check.accepts(rules, branch, focus))
    (:outside, _) => not check.accepts(rules, probe.rule, focus)
    (:fraction, _) =>
      focus is :number(number) and number.places > 0 and not check.accepts(rules, probe.rule, focus)
    (:near_miss(slip), :pattern(pattern)) => not check.accepts(rules, probe.rule, focus)
      and focus is :string(text)
      and is_near_miss(pattern, slip, text.char_list())
    (:overlap, :one(branches)) => not check.accepts(rules, probe.rule, focus)
      and branches.any(branch => check.accepts(rules, branch, focus))
    else => false
  }
}

// The match that's proposed is checked here, so a mistake in finding it can't pass.
fn is_near_miss(pattern: Pattern, slip: Slip, text: [Char]) -> Bool {
  claim if result { promises.is_near_miss(pattern, slip, text) }

  var visits: Size = 0
  origin = find_origin(slip, pattern, text, edit visits) else return false
  is_made_by(slip, origin, text) and pattern.matches(origin, edit visits)
}

fn is_made_by(slip: Slip, origin: [Char], text: [Char]) -> Bool {
  claim if result { promises.is_made_by(slip, origin, text) }

  last = origin.last() else return false
  match slip {
    :changed => {
      if text.size != origin.size { return false }
      var changed: Size? = none
      for at, char in text {
        invariant if changed is some(place) { place < at }
        invariant every earlier in 0..at {
          (text[earlier] != origin[earlier]) == (earlier == changed)
        }

        if char == origin[at] { continue }
        if changed is not none { return false }
        changed = at
      }

      changed is not none
    }
    :dropped => text + [last] == origin
    :doubled => text == origin + [last]
  }
}

fn has_selected_part(value: Value, selector: Selector) -> Bool {
  claim if result { promises.has_selected_part(value, selector) }

  match value {
    :object(members) => members.any((name, _) => selector.selects(:name(name)))
    :array(items) => {
      for index in 0..items.size {
        prove range_list(0, items.size)[index] == index
        if selector.selects(:index(index)) { return true }
      }

      false
    }
    else => false
  }
}
