// What the search is asked for, and what it finds.

import ../document/number { Number }
import ../document/value { Value }
import ../pattern/order
import ../schema/rules { Id }

// A *lead* says that the document's focus is this value or is inside it, and is reached through
// this rule. The three differ in what the rest of the route has to do to make the document invalid.
pub type Stance =
  | holds
  | broken
  | leads_freely     // Nothing, since it's meant to be valid or is invalid for another reason.
  | leads_alone      // Meet no branch beside those on the route, since that one would save it.
  | leads_to_detour  // Go on alone as far as a detour, and take it.

pub type Lead = Stance where it is not :holds | :broken

// Asks something of a value and a rule.
pub data Demand {
  rule: Id,
  stance: Stance,
  // Whether it's judged with the constraint that the example breaks waived at the focus.
  is_lenient: Bool = false,
}

pub fn Demand.is_lead(self) -> Bool { @stance is not :holds | :broken }

// Returns the same demand of another rule.
pub fn Demand.on(self, rule: Id) -> Demand { Demand { ..self, rule } }

pub fn Demand.opposite(self) -> Demand {
  Demand { ..self, stance: if @stance == :holds { :broken } else { :holds } }
}

// All that's asked of one value. A schema has finitely many goals, however recursive it is.
pub type Goal { pub readonly demands: List<Demand> }

pub fn Goal.new(take demands: List<Demand>) -> Goal {
  var distinct = demands

  // Nothing is waived away from the focus, so every example can share the answers there.
  if distinct.all(demand => not demand.is_lead()) {
    for edit demand in distinct { demand.is_lenient = false }
  }

  distinct.sort_by(demand => (Int(demand.rule), Int(demand.stance), demand.is_lenient))
  distinct.dedup()
  Goal { demands: distinct }
}

// Returns the demand that leads on to the focus. Only the values around the focus have one.
pub fn Goal.lead(self) -> Demand? { @demands.first_where(demand => demand.is_lead()) }

// A value that has been built. Its size is the count of its values, itself included, and of the
// characters in its strings.
pub data Draft {
  value: Frozen<Value>,
  size: Size,
  nesting: Size = 0,
  patterned: List<Frozen<Text>> = [],  // Those of its strings that a pattern has a say in.
}

// Whether the two first differ in strings of one length that a pattern has a say in, and this one's
// comes first. Only one may know of the pattern, if the other was built with a choice set aside.
fn Draft.precedes(self, other: Draft) -> Bool {
  if @patterned.is_empty() and other.patterned.is_empty() { return false }
  some((:string(own), :string(rival))) = first_difference(@value, other.value) else return false
  own.char_count() == rival.char_count()
    and (@patterned.any(text => text.value == own)
      or other.patterned.any(text => text.value == rival))
    and order.compare(own, rival) < 0
}

// Returns the first two parts that are at the same place and differ other than in their own parts.
// allow(may-not-terminate): a value is at most max_nesting deep.
fn first_difference(left: Value, right: Value) -> (Value, Value)? {
  match (left, right) {
    (:array(a), :array(b)) if a.size == b.size => first_difference_in(a, b)
    (:object(a), :object(b)) if a.keys() == b.keys() => first_difference_in(a.values(), b.values())
    else => if left == right { none } else { (left, right) }
  }
}

fn first_difference_in(lefts: [Frozen<Value>], rights: [Frozen<Value>]) -> (Value, Value)? {
  for index, part in lefts {
    if first_difference(part, rights[index]) is some(pair) { return pair }
  }

  none
}

// A value that meets a goal. If it's too large to build, it's only known to exist.
pub data Found {
  draft: Draft?,
  gap: Number = Number(0),         // How far the focus is from the limit that it's aimed at.
  path: List<Text> = [],           // The way to the focus.
  spelling: Frozen<Text>? = none,  // The focus, if this is a pattern's example and was built.
}

pub fn Found.scalar(take value: Value) -> Found {
  characters = if value is :string(text) { text.char_count() } else { 0 }
  Found { draft: Draft { value: Frozen.of(value), size: 1 + characters } }
}

// What's too large to build is larger than anything else.
pub fn Found.size(self) -> Int { @draft?.size else Int.max_value() }

// Being near the limit matters more than being small.
pub fn Found.beats(self, rival: Found?) -> Bool {
  other = rival else return true
  nearness = @compare_focus(other)
  if nearness != 0 or @size() != other.size() { return (nearness, @size()) < (0, other.size()) }
  @draft is some(own) and other.draft is some(draft) and own.precedes(draft)
}

fn Found.compare_focus(self, other: Found) -> Int {
  nearness = @gap.compare(other.gap)
  if nearness == 0 and @spelling is some(own) and other.spelling is some(rival) {
    return order.compare(own.value, rival.value)
  }

  nearness
}

// Whether this is as near to the limit as the other, and was built if the other was.
pub fn Found.is_as_usable_as(self, other: Found) -> Bool {
  @compare_focus(other) <= 0 and (@draft is not none or other.draft is none)
}

pub fn Found.offer(take self, edit best: Found?) {
  if @beats(best) { best = self }
}
