// Runs a search for each example, and sorts the outcomes into a report.

import ../document/pointer
import ../schema/rules { Id, Rule, Rules }
import ../search/focus
import ../search/probe { Aim, Probe, all_probes }
import ../search/routes { Routes }
import ../search/search
import ../search/table { Limits, Table }
import ./audit
import ./catalog { Catalog }
import ./promises
import ./report { Example, Label, NoExamples, Omission, Reason, Report }
import ./samples

pub fn build(rules: Rules, limits: Limits) -> Report fails NoExamples {
  claim if succeeds { promises.is_valid(rules, result.smallest) }
  claim if succeeds {
    every example in result.valid { promises.is_valid_example(rules, example) }
  }

  claim if succeeds {
    every example in result.invalid { promises.is_invalid_example(rules, example) }
  }

  claim if succeeds { promises.isolates_or_lists_each_constraint(rules, result) }
  claim if succeeds { promises.leaves_nothing_out(rules, result) }

  var table = Table(limits)
  smallest = table.find_document((edit known) => {
    search.find_smallest(rules, edit known, rules.root())
  }) catch _ {
    fail NoExamples.gave_up
  }

  var doubts = List<Omission>()
  if table.is_hurried {
    doubts.push(undecided(rules.at(rules.root()), "has no smaller example"))
  }

  no_finite_example = find_empty_schemas(rules, edit table, edit doubts)
  found = smallest else fail NoExamples.no_finite_example(no_finite_example)
  draft = found.draft else fail NoExamples.too_large

  document = draft.value.json()
  if not audit.is_valid(rules, document) {
    if audit.is_unreadably_large(document) { fail NoExamples.too_large }
    panic("the search only finds valid documents")
  }

  var report = Report { smallest: document, not_reached: doubts, no_finite_example }
  add_examples(rules, edit table, edit report)
  report
}

// Tries every probe, and adds each outcome to the list that it belongs in.
fn add_examples(rules: Rules, edit table: Table, edit report: Report) {
  proved require report.valid == [] and report.invalid == [] and report.not_isolated == []
  claim report.smallest == old report.smallest
  claim every example in report.valid { promises.is_valid_example(rules, example) }
  claim every example in report.invalid { promises.is_invalid_example(rules, example) }
  claim promises.isolates_or_lists_each_constraint(rules, report)
  claim promises.leaves_nothing_out(rules, report)

  probes = all_probes(rules)
  outcomes = try_all(rules, edit table, probes)
  prove every id: Id, rule in rules.list {
    if rule.role == :constraint { outcomes.answers(rule.location, :outside) }
  } by {
    prove promises.calls_for(rules, id, Probe { rule: id, aim: :outside })
  }

  Outcomes { valid, invalid, omissions } = take outcomes
  (not_isolated, others) = sort_out(omissions, invalid)
  report.valid = valid
  report.invalid = invalid
  report.not_isolated = not_isolated
  report.not_reached.append(others)
}

data Outcomes {
  valid: List<Example> = [],
  invalid: List<Example> = [],
  omissions: List<Omission> = [],
}

spec fn Outcomes.answers(self, location: Str, aim: Aim) -> Bool {
  examples = if promises.is_breaking(aim) { @invalid } else { @valid }
  promises.has_example(examples, location, aim) or promises.has_omission(@omissions, location, aim)
}

fn try_all(rules: Rules, edit table: Table, probes: [Probe]) -> Outcomes {
  proved require every probe in probes {
    Int(probe.rule) < rules.list.size
      and (rules.list[probe.rule].role == :constraint or not probe.aim.breaks())
  }

  claim every example in result.valid { promises.is_valid_example(rules, example) }
  claim every example in result.invalid { promises.is_invalid_example(rules, example) }
  claim every probe in probes { result.answers(rules.list[probe.rule].location, probe.aim) }

  routes = Routes(rules)
  catalog = Frozen.of(Catalog(rules))
  var outcomes = Outcomes {}
  for index, probe in probes {
    invariant every example in outcomes.valid { promises.is_valid_example(rules, example) }
    invariant every example in outcomes.invalid { promises.is_invalid_example(rules, example) }
    invariant every earlier in probes[..index] {
      outcomes.answers(rules.list[earlier.rule].location, earlier.aim)
    }

    match try_probe(rules, routes, catalog, edit table, probe) {
      :built(example) if probe.aim.breaks() => outcomes.invalid.push(example)
      :built(example) => outcomes.valid.push(example)
      :omitted(omission) => outcomes.omissions.push(omission)
    }
  }

  outcomes
}

// Returns the omissions of the constraints that have no invalid example, and then all the others.
fn sort_out(omissions: [Omission], invalid: [Example]) -> (List<Omission>, List<Omission>) {
  claim every omission in result.0 { not promises.mentions(invalid, omission.label.location) }
  claim every omission in omissions {
    if omission.label.aim is some(aim)
        and promises.is_breaking(aim)
        and not promises.mentions(invalid, omission.label.location) {
      result.0.has(omission)
    } else {
      result.1.has(omission)
    }
  }

  isolated = Set.of(invalid.map(example => example.label.location))
  var not_isolated = List<Omission>(), others = List<Omission>()
  for omission in omissions {
    label = omission.label
    if label.aim is some(aim) and aim.breaks() and not isolated.has(label.location) {
      not_isolated.push(omission)
    } else {
      others.push(omission)
    }
  }

  (not_isolated, others)
}

// Returns the locations of the subschemas that have no finite value. Any that it can't decide are
// added to the doubts.
fn find_empty_schemas(rules: Rules, edit table: Table, edit doubts: List<Omission>) -> List<Text> {
  var empty = List<Text>()
  for id: Id, rule in rules.list {
    if rule.role != :schema and id != rules.root() { continue }
    found = search.find_smallest(rules, edit table, id) catch _ {
      doubts.push(undecided(rule, "has a finite example"))
      continue
    }

    if found is none { empty.push(rule.location) }
  }

  empty
}

fn undecided(schema: Rule, question: Str) -> Omission {
  Omission {
    label: Label { location: schema.location, aim: none, description: question },
    reason: :gave_up,
  }
}

type Outcome = built(Example) | omitted(Omission)

spec fn Outcome.label(self) -> Label {
  match self {
    :built(example) => example.label
    :omitted(omission) => omission.label
  }
}

fn try_probe(
  rules: Rules,
  routes: Routes,
  catalog: Frozen<Catalog>,
  edit table: Table,
  probe: Probe,
) -> Outcome {
  claim if result is :built(example) {
    promises.is_true_to(rules, probe, example.document, example.path)
  }

  claim result.label().location == rules.at(probe.rule).location
  claim result.label().aim == probe.aim

  label = Label {
    location: rules.at(probe.rule).location,
    aim: probe.aim,
    description: describe(rules, probe),
  }

  owner = routes.owner(probe.rule) else return omitted(label, :not_applied)
  answer = table.find_document((edit known) => {
    focus.find_example(rules, routes, edit known, probe, owner)
  }) catch _ {
    return omitted(label, :gave_up)
  }

  found = answer else return omitted(label, :impossible)
  draft = found.draft else return omitted(label, :too_large)
  document = samples.put_in(rules, catalog, table, probe, draft, found.path).json()
  path = pointer.join(found.path)
  if audit.is_true_to(rules, probe, document, path) {
    return :built(Example { label, document, path })
  }

  if audit.is_unreadably_large(document) { return omitted(label, :too_large) }
  panic("the search only finds documents that are true to their labels")
}

fn omitted(take label: Label, reason: Reason) -> Outcome { :omitted(Omission { label, reason }) }

fn describe(rules: Rules, probe: Probe) -> Text {
  rule = rules.at(probe.rule)
  match probe.aim {
    :at_limit => "is nearest to {rule.statement}"
    :shortest => "is the shortest match of {rule.statement}"
    :longest => "is the longest match of {rule.statement}"
    :outside if rule.condition is :one(_) => "breaks oneOf by matching no branch"
    :outside => "breaks {rule.statement}"
    :fraction => "breaks {rule.statement} with a fraction"
    :near_miss(slip) => "breaks {rule.statement} with {slip.wording}"
    :overlap => "breaks oneOf by matching several branches"
    :present => "has {rule.statement}"
    :alternative(index) => {
      branch = rules.at(rule.condition.operands()[index])
      if branch.role == :detail {
        "takes {branch.statement}"
      } else {
        "takes branch {index} of {rule.statement}"
      }
    }
  }
}
