// Gathers what a goal's rules ask of one value, and finds the smallest value that fits.

import ../document/number { Number }
import ../document/value { Kind, Value }
import ../schema/rules { Bound, Id, Rules, Selector, Side }
import ./goal { Demand, Draft, Found }
import ./parts { Parts }
import ./patterned { NearMiss, Patterned }
import ./range { Range }
import ./scalars { Numbers, Strings }
import ./sieve { Test }
import ./table { GaveUp, Table }

pub type Shape {
  // The demands that can be met in several ways. They're set aside, and don't narrow the shape.
  pub readonly choices: List<Demand> = [],
  waived: Id? = none,  // At the focus, the constraint that lenient demands overlook.
  demands: Set<Demand> = Set(),
  kinds: List<Kind>,    // It's empty once two demands are known to conflict.
  ranges: List<Range>,  // The measures that are allowed, by kind.
  booleans: List<Bool> = [false, true],
  numbers: Numbers = Numbers {},
  strings: Strings = Strings {},
  patterned: Patterned? = none,  // It's there once a pattern has a say, even by way of a choice.
  // Whether dictionary order matters more than the document's size.
  is_spelled_first: Bool = false,
  parts: Parts = Parts(),
}

pub fn Shape.new(waived: Id? = none) -> Shape {
  Shape { waived, kinds: copy Kind.all[..], ranges: Kind.all.map(kind => Range.of(kind)) }
}

// How much work it is to copy the shape or to find a value for it.
pub fn Shape.weight(self) -> Size { @demands.size }

// allow(may-not-terminate): the reader limits the chain of rules on one value.
pub fn Shape.add(edit self, rules: Rules, demand: Demand) {
  if @demands.has(demand.opposite()) { @kinds.clear() }
  if @kinds.is_empty() or not @demands.add(demand) { return }

  if @patterned is none and rules.applies_pattern(demand.rule) { @patterned = Patterned {} }

  holds = demand.stance == :holds
  if demand.is_lenient and demand.rule == @waived {
    if not holds { @kinds.clear() }
    return
  }

  match rules.at(demand.rule).condition {
    :all(ids) if holds or ids.size == 1 => for id in ids { @add(rules, demand.on(id)) }
    :any(ids) if not holds or ids.size == 1 => for id in ids { @add(rules, demand.on(id)) }
    :all(_) | :any(_) | :one(_) => @choices.push(demand)
    :negation(inner) => @add(rules, demand.on(inner).opposite())
    :kind(kind) => @kinds.retain(other => (other == kind) == holds)
    :equals(value) => if holds { @pin(value) } else { @exclude(value) }
    :bound(bound) if holds => @narrow(bound)
    :bound(bound) => {
      @keep(bound.kind)
      @narrow(bound.opposite())
    }
    :multiple_of(step) if holds => @numbers.add_step(step)
    :multiple_of(step) => {
      @keep(:number)
      @numbers.avoided_steps.push(step)
    }
    :pattern(pattern) => {
      if not holds { @keep(:string) }
      edit patterned = @patterned else panic("the rule applies a pattern")
      patterned.tests.push(Test { pattern, must_match: holds })
    }
    :required(name) if holds => @parts.include(:name(name))
    :required(name) => {
      @keep(:object)
      @parts.leave_out(:name(name))
    }
    :inside(selector, inner) if holds =>
      @parts.ask_every(selector, demand.on(rules.resolved(inner)))
    :inside(selector, inner) => @ask_some(selector, demand.on(rules.resolved(inner)))
  }
}

pub fn Shape.add_all(edit self, rules: Rules, demands: [Demand]) {
  for demand in demands { @add(rules, demand) }
}

// Asks for an object or an array that has a selected part which meets the demand.
pub fn Shape.ask_some(edit self, selector: Selector, demand: Demand) {
  @keep(selector.kind())
  @parts.ask_some(selector, demand)
}

// Asks for the value that's nearest to a bound's limit, in place of the smallest.
pub fn Shape.aim_at(edit self, bound: Bound, places: Size) {
  @keep(bound.kind)
  edit range = @ranges[Int(bound.kind)]
  range.aim = bound.limit
  range.places = places
}

// Asks for the first string of those nearest to a length, whatever that adds to the document.
pub fn Shape.aim_at_length(edit self, length: Size) {
  @keep(:string)
  @ranges[Int(Kind.string)].aim = Number(length)
  @is_spelled_first = true
}

// Asks for the shortest near miss. There has to be a demand already that its pattern is broken.
pub fn Shape.aim_at_near_miss(edit self, take near_miss: NearMiss) {
  @aim_at_length(0)
  if edit @patterned is some(patterned) { patterned.near_miss = near_miss }
}

// Removes a choice, for the caller to add one of the ways to meet it.
pub fn Shape.without_choice(take self, index: Size) -> Shape {
  var rest = self
  _ = rest.choices.remove(index)
  rest
}

pub fn Shape.has(self, demand: Demand) -> Bool { @demands.has(demand) }

pub fn Shape.keep(edit self, kind: Kind) { @kinds.retain(other => other == kind) }

fn Shape.narrow(edit self, bound: Bound) { @ranges[Int(bound.kind)].narrow(bound) }

fn Shape.pin(edit self, value: Value) {
  @keep(value.kind())
  if value.measure() is some(limit) {
    for side in Side.all {
      @narrow(Bound { kind: value.kind(), side, limit: copy limit })
    }
  }

  if value is :boolean(flag) { @booleans.retain(other => other == flag) }
  if value is :string(text) {
    if @strings.exact is some(earlier) and earlier != text { @kinds.clear() }
    @strings.exact = text
  }
}

fn Shape.exclude(edit self, value: Value) {
  match value {
    :null => @kinds.retain(kind => kind != :null)
    :boolean(flag) => @booleans.retain(other => other != flag)
    :number(number) => _ = @numbers.excluded.add(number)
    :string(text) => _ = @strings.excluded.add(text)
    :array(_) | :object(_) => panic("the reader spells these out as rules about their parts")
  }
}

// Returns the best value that meets all the demands, apart from the choices.
pub fn Shape.best(self, edit table: Table) -> Found? fails GaveUp {
  var best: Found? = none
  for kind in @kinds {
    range = @ranges[Int(kind)]
    match kind {
      :null => Found.scalar(:null).offer(edit best)
      :boolean => if @booleans.first() is some(flag) {
        Found.scalar(:boolean(flag)).offer(edit best)
      }
      :number => if @best_number(range) is some(found) { found.offer(edit best) }
      :string => if @best_string(range, edit table) is some(found) { found.offer(edit best) }
      :array | :object => @parts.improve(kind, range, edit table, edit best)
    }

    if best?.size() == 1 { break }
  }

  best
}

fn Shape.best_number(self, range: Range) -> Found? {
  number = try @numbers.choose(range)
  Found { ..Found.scalar(:number(number)), gap: range.gap(number) }
}

fn Shape.best_string(self, lengths: Range, edit table: Table) -> Found? fails GaveUp {
  if @patterned is some(patterned) {
    chosen = try patterned.choose(@strings, lengths, edit table)
    gap = lengths.gap(chosen.length)
    text = chosen.text else return Found { draft: none, gap }
    spelling = Frozen.of(text)
    draft = Found.scalar(:string(text)).draft.map(plain => Draft { ..plain, patterned: [spelling] })
    return Found { draft, gap, spelling: if @is_spelled_first { spelling } else { none } }
  }

  length = try @strings.choose_length(lengths)
  gap = lengths.gap(length)
  count = table.buildable(length) else return Found { draft: none, gap }
  Found { ..Found.scalar(:string(@strings.choose(count) else fail GaveUp {})), gap }
}
