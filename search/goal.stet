// What the search is asked for, and what it finds.

import ../document/number { Number }
import ../document/value { Value }
import ../schema/rules { Id }

pub type Stance =
  | holds
  | broken
  | leads  // The document's focus is this value or is inside it, and is reached through this rule.

// Asks something of a value and a rule.
pub data Demand {
  rule: Id,
  stance: Stance,
  // Whether it's judged with the constraint that the example breaks waived at the focus.
  is_lenient: Bool = false,
}

// Returns the same demand of another rule.
pub fn Demand.on(self, rule: Id) -> Demand { Demand { ..self, rule } }

pub fn Demand.opposite(self) -> Demand {
  Demand { ..self, stance: if @stance == :holds { :broken } else { :holds } }
}

// All that's asked of one value. A schema has finitely many goals, however recursive it is.
pub type Goal { pub readonly demands: List<Demand> }

pub fn Goal.new(take demands: List<Demand>) -> Goal {
  var distinct = demands

  // Nothing is waived away from the focus, so every example can share the answers there.
  if distinct.all(demand => demand.stance != :leads) {
    for edit demand in distinct { demand.is_lenient = false }
  }

  distinct.sort_by(demand => (Int(demand.rule), Int(demand.stance), demand.is_lenient))
  distinct.dedup()
  Goal { demands: distinct }
}

// Returns the rule that leads on to the focus. Only the values around the focus have one.
pub fn Goal.lead(self) -> Id? {
  @demands.first_where(demand => demand.stance == :leads)?.rule
}

// A value that has been built. Its size is the count of its values, itself included, and of the
// characters in its strings.
pub data Draft { value: Frozen<Value>, size: Size, nesting: Size = 0 }

// A value that meets a goal. If it's too large to build, it's only known to exist.
pub data Found {
  draft: Draft?,
  gap: Number = Number(0),  // How far the focus is from the limit that it's aimed at.
  path: List<Text> = [],    // The way to the focus.
}

pub fn Found.scalar(take value: Value) -> Found {
  characters = if value is :string(text) { text.char_count() } else { 0 }
  Found { draft: Draft { value: Frozen.of(value), size: 1 + characters } }
}

// What's too large to build is larger than anything else.
pub fn Found.size(self) -> Int { @draft?.size else Int.max_value() }

// Being near the limit matters more than being small.
pub fn Found.beats(self, rival: Found?) -> Bool {
  other = rival else return true
  (@gap.compare(other.gap), @size()) < (0, other.size())
}

// Whether this is as near to the limit as the other, and was built if the other was.
pub fn Found.is_as_usable_as(self, other: Found) -> Bool {
  @gap.compare(other.gap) <= 0 and (@draft is not none or other.draft is none)
}

pub fn Found.offer(take self, edit best: Found?) {
  if @beats(best) { best = self }
}
