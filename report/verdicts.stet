// Whether an example is true to its label, as a ./circuit whose switches are the verdicts on its
// strings. It decides as ./audit would, but when a string takes a sample, it only looks again at
// the verdicts that the string has a part in.

import ../document/value { Value }
import ../schema/check { Waiver }
import ../schema/format { Format }
import ../schema/rules { Id, Rules }
import ../search/probe { Probe }
import ./audit
import ./catalog { Catalog }
import ./circuit { Circuit, Switch, Wire }
import ./places { Place, Places }

pub type Verdicts {
  catalog: Frozen<Catalog>,
  probe: Probe,
  circuit: Circuit = Circuit(),
  wires: Map<Question, Wire> = Map(),
  // The verdicts on each string that a sample could change.
  switches: SideTable<Place, List<(Question, Switch)>>,
  pub readonly is_true_to_label: Wire = :fixed(true),
}

// What's asked about a rule and the value at a place.
data Question { rule: Id, place: Place, sense: Sense }

type Sense =
  | meets
  | meets_waived  // It does with the probe's rule waived at the focus, which is at or below it.
  | breaks
  | leads            // The focus is reached through this rule, and does what the probe asks.
  | leads_and_keeps  // And the value meets the rule, apart from what the example breaks.
  | shows            // This is the focus, and it does what the probe asks.

// The document has to be true to the probe at its focus.
pub fn Verdicts.new(
  rules: Rules,
  catalog: Frozen<Catalog>,
  probe: Probe,
  places: Places,
) -> Verdicts {
  var verdicts = Verdicts { catalog, probe, switches: SideTable() }
  top = places.top()
  if not places.may_change(top) { return verdicts }

  verdicts.switches = SideTable.with_size(places.count(), [])
  var needs = ask_each([rules.root()], top, :leads_and_keeps)
  if probe.aim.breaks() { needs += ask_each([rules.root()], top, :breaks) }
  wires = needs.map(need => verdicts.wire(rules, places, need))
  verdicts.is_true_to_label = verdicts.circuit.all(wires)
  verdicts
}

pub fn Verdicts.is_on(self, wire: Wire) -> Bool { @circuit.is_on(wire) }

// Returns the wire that says whether the value at a place takes a branch.
pub fn Verdicts.takes(edit self, rules: Rules, places: Places, branch: Id, place: Place) -> Wire {
  @wire(rules, places, @keeps(places, branch, place))
}

// Gives a string that may change the verdicts on a format's sample. If that would make the example
// untrue to its label, it changes nothing and returns false.
pub fn Verdicts.try_sample(
  edit self,
  rules: Rules,
  places: Places,
  place: Place,
  format: Format,
) -> Bool {
  switches = copy @switches[place]
  before = switches.map(((_, switch)) => (switch, @is_on(switch.wire())))
  for (question, switch) in switches {
    @circuit.set(switch, @judge_sample(rules, places, question, format))
  }

  if @is_on(@is_true_to_label) { return true }
  for (switch, was_on) in before { @circuit.set(switch, was_on) }
  false
}

// Asks whether a value meets a rule, apart from what the example breaks.
fn Verdicts.keeps(self, places: Places, rule: Id, place: Place) -> Question {
  is_waived =
    @probe.aim.breaks() and (place == places.focus or places.toward_focus(place) is not none)
  Question { rule, place, sense: if is_waived { :meets_waived } else { :meets } }
}

// How an answer follows from others, and the wires that they have so far.
data Formula { logic: Logic, inputs: List<Question> = [], wires: List<Wire> = [] }

type Logic = all | any | one | none_of

fn Formula.just(wire: Wire) -> Formula { Formula { logic: :all, wires: [wire] } }

// Returns the next input that needs a wire, unless the last one settled the answer for good.
fn Formula.next(self) -> Question? {
  if (@logic, @wires.last()) is (:all, some(:fixed(false))) | (:any, some(:fixed(true))) {
    return none
  }

  @inputs.get(@wires.size)
}

// Returns the wire that answers a question. It keeps its own stack, since the longest chains of
// rules in the deepest document would overflow a host's.
fn Verdicts.wire(edit self, rules: Rules, places: Places, first: Question) -> Wire {
  var pending: List<(Question, Formula)> = [(first, @formula(rules, places, first))]
  loop {
    top = pending.size - 1
    if pending[top].1.next() is some(input) {
      pending.push((input, @formula(rules, places, input)))
      continue
    }

    (question, formula) = pending.remove(top)
    wire = match formula.logic {
      :all => @circuit.all(formula.wires)
      :any => @circuit.any(formula.wires)
      :one => @circuit.between(formula.wires, 1, 1)
      :none_of => @circuit.between(formula.wires, 0, 0)
    }

    // References let exponentially many routes meet at a subschema.
    if rules.at(question.rule).role == :schema { @wires[question] = wire }
    if top == 0 { return wire }
    pending[top - 1].1.wires.push(wire)
  }
}

fn Verdicts.formula(edit self, rules: Rules, places: Places, question: Question) -> Formula {
  if @wires.get(question) is some(known) { return Formula.just(known) }

  Question { rule, place, sense } = question
  match sense {
    :leads => @leads_formula(rules, places, question)
    :leads_and_keeps => Formula {
      logic: :all,
      inputs: [Question { ..question, sense: :leads }, @keeps(places, rule, place)],
    }
    :breaks => Formula { logic: :none_of, inputs: [Question { ..question, sense: :meets }] }
    _ if is_settled(rules, places, question) =>
      Formula.just(:fixed(@judge(rules, places, question, places.shallow_value(place))))
    _ if places.may_change(place) and places.is_string(place) =>
      Formula.just(@wire_string(rules, places, question))
    :shows => @shows_formula(rules, places)
    :meets | :meets_waived => @meets_formula(rules, places, question)
  }
}

// Whether an answer is best found at once, since no sample can change it. A reference is followed
// first, so that all those to one type share its answer.
fn is_settled(rules: Rules, places: Places, question: Question) -> Bool {
  not places.may_change(question.place)
    and places.toward_focus(question.place) is none
    and rules.resolved(question.rule) == question.rule
}

fn Verdicts.wire_string(edit self, rules: Rules, places: Places, question: Question) -> Wire {
  verdict = @judge(rules, places, question, places.shallow_value(question.place))
  if rules.formats.all(format => @judge_sample(rules, places, question, format) == verdict) {
    return :fixed(verdict)
  }

  switch = @circuit.switch(verdict)
  @switches[question.place].push((question, switch))
  switch.wire()
}

fn Verdicts.judge_sample(
  self,
  rules: Rules,
  places: Places,
  question: Question,
  format: Format,
) -> Bool {
  if question.sense == :meets { return @catalog.meets(question.rule, format) }
  @judge(rules, places, question, :string(format.sample))
}

// Answers a question that doesn't depend on any part of the value that is the focus or may change.
fn Verdicts.judge(self, rules: Rules, places: Places, question: Question, value: Value) -> Bool {
  if question.sense == :shows { return audit.shows(rules, @probe, value) }
  is_waived = question.sense == :meets_waived and question.place == places.focus
  waiver = if is_waived { Waiver { rule: @probe.rule, path: [] } } else { none }
  check.accepts(rules, question.rule, value, waiver)
}

fn Verdicts.meets_formula(self, rules: Rules, places: Places, question: Question) -> Formula {
  Question { rule, place, sense } = question
  if sense == :meets_waived and rule == @probe.rule and place == places.focus {
    return Formula.just(:fixed(true))
  }

  match rules.at(rule).condition {
    :all(ids) => Formula { logic: :all, inputs: ask_each(ids, place, sense) }
    :any(ids) => Formula { logic: :any, inputs: ask_each(ids, place, sense) }
    :one(ids) => Formula { logic: :one, inputs: ask_each(ids, place, sense) }
    :negation(inner) => Formula { logic: :none_of, inputs: ask_each([inner], place, sense) }
    :inside(selector, inner) => Formula {
      logic: :all,
      inputs: places.selected(place, selector).map(part => if sense == :meets_waived {
        @keeps(places, inner, part)
      } else {
        Question { rule: inner, place: part, sense }
      }),
    }
    else => Formula.just(:fixed(@judge(rules, places, question, places.shallow_value(place))))
  }
}

// It's taken as given that the value keeps the rule, so only a branch on the way has to be checked.
fn Verdicts.leads_formula(self, rules: Rules, places: Places, question: Question) -> Formula {
  Question { rule, place, .. } = question
  ways: List<Question> = match rules.at(rule).condition {
    _ if rule == @probe.rule and place == places.focus => ask_each([rule], place, :shows)
    :all(ids) => ask_each(ids, place, :leads)
    // No probe is for a piece of an enum, or for anything inside one.
    :any(branches) | :one(branches) =>
      ask_each(branches.filter(branch => rules.at(branch).role != :detail), place, :leads_and_keeps)
    :inside(selector, inner)
      if places.toward_focus(place) is some(part) and places.selected(place, selector).has(part) =>
        ask_each([inner], part, :leads)
    else => []
  }

  Formula { logic: :any, inputs: ways }
}

// A focus that isn't a string keeps its kind and its parts, so only its branches can change. That
// it still breaks its constraint follows from the document's being valid with just that waived.
fn Verdicts.shows_formula(self, rules: Rules, places: Places) -> Formula {
  match (@probe.aim, rules.at(@probe.rule).condition) {
    (:alternative(index), :any(ids) | :one(ids)) => Formula {
      logic: :all,
      inputs: ask_each([ids[index]], places.focus, :meets),
    }
    (:outside, :one(ids)) => Formula {
      logic: :none_of,
      inputs: ask_each(ids, places.focus, :meets),
    }
    (:overlap, :one(ids)) => Formula { logic: :any, inputs: ask_each(ids, places.focus, :meets) }
    else => Formula.just(:fixed(true))
  }
}

fn ask_each(ids: [Id], place: Place, sense: Sense) -> List<Question> {
  ids.map(rule => Question { rule, place, sense })
}
