// What the search is asked for, and what it finds.

import ../document/value { Value }
import ../schema/rules { Id }

pub type Stance = holds | broken

// Asks that a value meets a rule, or that it doesn't.
pub data Demand { rule: Id, stance: Stance }

// Returns the same demand of another rule.
pub fn Demand.on(self, rule: Id) -> Demand { Demand { ..self, rule } }

pub fn Demand.opposite(self) -> Demand {
  Demand { ..self, stance: if @stance == :holds { :broken } else { :holds } }
}

// All that's asked of one value. A schema has finitely many goals, however recursive it is.
pub type Goal { pub readonly demands: List<Demand> }

pub fn Goal.new(take demands: List<Demand>) -> Goal {
  var sorted = demands.sorted_by(demand => (Int(demand.rule), Int(demand.stance)))
  sorted.dedup()
  Goal { demands: sorted }
}

// A value that has been built. Its size is the count of its values, itself included, and of the
// characters in its strings.
pub data Draft { value: Frozen<Value>, size: Size, nesting: Size = 0 }

// A value that meets a goal. If it's too large to build, it's only known to exist.
pub data Found { draft: Draft? }

pub fn Found.scalar(take value: Value) -> Found {
  characters = if value is :string(text) { text.char_count() } else { 0 }
  Found { draft: Draft { value: Frozen.of(value), size: 1 + characters } }
}

pub fn Found.too_large() -> Found { Found { draft: none } }

// What's too large to build is larger than anything else.
pub fn Found.size(self) -> Int { @draft?.size else Int.max_value() }

pub fn Found.beats(self, rival: Found?) -> Bool {
  other = rival else return true
  @size() < other.size()
}

pub fn Found.offer(take self, edit best: Found?) {
  if @beats(best) { best = self }
}
