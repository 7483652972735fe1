// Runs a search for each example, and sorts the outcomes into a report.

import ../document/pointer
import ../schema/rules { Id, Rules }
import ../search/focus
import ../search/probe { Probe, invalid_probes, valid_probes }
import ../search/routes { Routes }
import ../search/search
import ../search/table { Limits, Table }
import ./report { Example, Label, NoExamples, Omission, Reason, Report }

pub fn build(rules: Rules, limits: Limits) -> Report fails NoExamples {
  var table = Table(limits)
  smallest = search.find_smallest(rules, edit table, rules.root()) catch _ {
    fail NoExamples.gave_up
  }

  (no_finite_example, undecided) = find_empty_schemas(rules, edit table)
  found = smallest else fail NoExamples.no_finite_example(no_finite_example)
  draft = found.draft else fail NoExamples.too_large

  var report = Report { smallest: draft.value.json(), not_reached: undecided, no_finite_example }
  routes = Routes(rules)
  for id: Id, rule in rules.list {
    match rule.role {
      :schema => for probe in valid_probes(rules, id) {
        match try_probe(rules, routes, edit table, probe) {
          :built(example) => report.valid.push(example)
          :omitted(omission) => report.not_reached.push(omission)
        }
      }
      :constraint => isolate(rules, routes, edit table, id, edit report)
      :nothing | :applicator | :detail => {}
    }
  }

  report
}

// Returns the locations of the subschemas that have no finite value, and those it couldn't decide.
fn find_empty_schemas(rules: Rules, edit table: Table) -> (List<Text>, List<Omission>) {
  var empty = List<Text>(), undecided = List<Omission>()
  for id: Id, rule in rules.list {
    if rule.role != :schema and id != rules.root() { continue }
    found = search.find_smallest(rules, edit table, id) catch _ {
      label = Label { location: rule.location, aim: none, description: "has a finite example" }
      undecided.push(Omission { label, reason: :gave_up })
      continue
    }

    if found is none { empty.push(rule.location) }
  }

  (empty, undecided)
}

// Adds a constraint's invalid examples to the report, or else lists it as not isolated.
fn isolate(rules: Rules, routes: Routes, edit table: Table, constraint: Id, edit report: Report) {
  var examples = List<Example>(), omissions = List<Omission>()
  for probe in invalid_probes(rules, constraint) {
    match try_probe(rules, routes, edit table, probe) {
      :built(example) => examples.push(example)
      :omitted(omission) => omissions.push(omission)
    }
  }

  if examples.is_empty() {
    report.not_isolated.append(omissions)
  } else {
    report.not_reached.append(omissions)
  }

  report.invalid.append(examples)
}

type Outcome = built(Example) | omitted(Omission)

fn try_probe(rules: Rules, routes: Routes, edit table: Table, probe: Probe) -> Outcome {
  label = Label {
    location: rules.at(probe.rule).location,
    aim: probe.aim,
    description: describe(rules, probe),
  }

  owner = routes.owner(probe.rule) else return omitted(label, :not_applied)
  answer = focus.find_example(rules, routes, edit table, probe, owner) catch _ {
    return omitted(label, :gave_up)
  }

  found = answer else return omitted(label, :impossible)
  draft = found.draft else return omitted(label, :too_large)
  :built(Example { label, document: draft.value.json(), path: pointer.join(found.path) })
}

fn omitted(take label: Label, reason: Reason) -> Outcome { :omitted(Omission { label, reason }) }

fn describe(rules: Rules, probe: Probe) -> Text {
  rule = rules.at(probe.rule)
  match probe.aim {
    :at_limit => "is nearest to {rule.statement}"
    :outside if rule.condition is :one(_) => "breaks oneOf by matching no branch"
    :outside => "breaks {rule.statement}"
    :fraction => "breaks {rule.statement} with a fraction"
    :overlap => "breaks oneOf by matching several branches"
    :present => "has {rule.statement}"
    :alternative(index) => {
      branch = rules.at(rule.condition.operands()[index])
      if branch.role == :detail {
        "takes {branch.statement}"
      } else {
        "takes branch {index} of {rule.statement}"
      }
    }
  }
}
