// Runs a search for each example, and sorts the outcomes into a report.

import ../document/pointer
import ../schema/rules { Id, Rule, Rules }
import ../search/focus
import ../search/probe { Probe, invalid_probes, valid_probes }
import ../search/routes { Routes }
import ../search/search
import ../search/table { Limits, Table }
import ./audit
import ./promises
import ./report { Example, Label, NoExamples, Omission, Reason, Report }

pub fn build(rules: Rules, limits: Limits) -> Report fails NoExamples {
  claim if succeeds { promises.is_valid(rules, result.smallest) }
  claim if succeeds {
    every example in result.valid { promises.is_valid_example(rules, example) }
  }

  claim if succeeds {
    every example in result.invalid { promises.is_invalid_example(rules, example) }
  }

  claim if succeeds {
    every rule in rules.list {
      if rule.role == :constraint { promises.accounts_for(result, rule.location) }
    }
  }

  var table = Table(limits)
  smallest = search.find_smallest(rules, edit table, rules.root()) catch _ {
    fail NoExamples.gave_up
  }

  var doubts = List<Omission>()
  if table.is_hurried {
    doubts.push(undecided(rules.at(rules.root()), "has no smaller example"))
  }

  no_finite_example = find_empty_schemas(rules, edit table, edit doubts)
  found = smallest else fail NoExamples.no_finite_example(no_finite_example)
  draft = found.draft else fail NoExamples.too_large

  document = draft.value.json()
  if not audit.is_valid(rules, document) {
    if audit.is_unreadably_large(document) { fail NoExamples.too_large }
    panic("the search only finds valid documents")
  }

  var report = Report { smallest: document, not_reached: doubts, no_finite_example }
  routes = Routes(rules)
  for id: Id, rule in rules.list {
    match rule.role {
      :schema => for probe in valid_probes(rules, id) {
        match try_probe(rules, routes, edit table, probe) {
          :built(example) => report.valid.push(example)
          :omitted(omission) => report.not_reached.push(omission)
        }
      }
      :constraint => isolate(rules, routes, edit table, id, edit report)
      :nothing | :applicator | :detail => {}
    }
  }

  report
}

// Returns the locations of the subschemas that have no finite value. Any that it can't decide are
// added to the doubts.
fn find_empty_schemas(rules: Rules, edit table: Table, edit doubts: List<Omission>) -> List<Text> {
  var empty = List<Text>()
  for id: Id, rule in rules.list {
    if rule.role != :schema and id != rules.root() { continue }
    found = search.find_smallest(rules, edit table, id) catch _ {
      doubts.push(undecided(rule, "has a finite example"))
      continue
    }

    if found is none { empty.push(rule.location) }
  }

  empty
}

fn undecided(schema: Rule, question: Str) -> Omission {
  Omission {
    label: Label { location: schema.location, aim: none, description: question },
    reason: :gave_up,
  }
}

// Adds a constraint's invalid examples to the report, or else lists it as not isolated.
fn isolate(rules: Rules, routes: Routes, edit table: Table, constraint: Id, edit report: Report) {
  proved require Int(constraint) < rules.list.size and rules.list[constraint].role == :constraint
  claim report.smallest == old report.smallest and report.valid == old report.valid
  claim every example in report.invalid {
    (old report.invalid).has(example) or promises.is_invalid_example(rules, example)
  }

  claim promises.accounts_for(report, rules.list[constraint].location)
  claim every location: Text {
    if promises.accounts_for(old report, location) { promises.accounts_for(report, location) }
  }

  var examples = List<Example>(), omissions = List<Omission>()
  for probe in invalid_probes(rules, constraint) {
    match try_probe(rules, routes, edit table, probe) {
      :built(example) => examples.push(example)
      :omitted(omission) => omissions.push(omission)
    }
  }

  if examples.is_empty() {
    report.not_isolated.append(omissions)
  } else {
    report.not_reached.append(omissions)
  }

  report.invalid.append(examples)
}

type Outcome = built(Example) | omitted(Omission)

spec fn Outcome.label(self) -> Label {
  match self {
    :built(example) => example.label
    :omitted(omission) => omission.label
  }
}

fn try_probe(rules: Rules, routes: Routes, edit table: Table, probe: Probe) -> Outcome {
  claim if result is :built(example) {
    promises.is_true_to(rules, probe, example.document, example.path)
  }

  claim result.label().location == rules.at(probe.rule).location
  claim result.label().aim == probe.aim

  label = Label {
    location: rules.at(probe.rule).location,
    aim: probe.aim,
    description: describe(rules, probe),
  }

  owner = routes.owner(probe.rule) else return omitted(label, :not_applied)
  answer = focus.find_example(rules, routes, edit table, probe, owner) catch _ {
    return omitted(label, :gave_up)
  }

  found = answer else return omitted(label, :impossible)
  draft = found.draft else return omitted(label, :too_large)
  document = draft.value.json()
  path = pointer.join(found.path)
  if audit.is_true_to(rules, probe, document, path) {
    return :built(Example { label, document, path })
  }

  if audit.is_unreadably_large(document) { return omitted(label, :too_large) }
  panic("the search only finds documents that are true to their labels")
}

fn omitted(take label: Label, reason: Reason) -> Outcome { :omitted(Omission { label, reason }) }

fn describe(rules: Rules, probe: Probe) -> Text {
  rule = rules.at(probe.rule)
  match probe.aim {
    :at_limit => "is nearest to {rule.statement}"
    :outside if rule.condition is :one(_) => "breaks oneOf by matching no branch"
    :outside => "breaks {rule.statement}"
    :fraction => "breaks {rule.statement} with a fraction"
    :overlap => "breaks oneOf by matching several branches"
    :present => "has {rule.statement}"
    :alternative(index) => {
      branch = rules.at(rule.condition.operands()[index])
      if branch.role == :detail {
        "takes {branch.statement}"
      } else {
        "takes branch {index} of {rule.statement}"
      }
    }
  }
}
