// Runs a search for each example, and sorts the outcomes into a report.

import ../schema/rules { Id, Rules }
import ../search/search
import ../search/table { Limits, Table }
import ./report { Label, NoExamples, Omission, Report }

pub fn build(rules: Rules, limits: Limits) -> Report fails NoExamples {
  var table = Table(limits)
  smallest = search.find_smallest(rules, edit table, rules.root()) catch _ {
    fail NoExamples.gave_up
  }

  (no_finite_example, undecided) = find_empty_schemas(rules, edit table)
  found = smallest else fail NoExamples.no_finite_example(no_finite_example)
  draft = found.draft else fail NoExamples.too_large
  Report { smallest: draft.value.json(), not_reached: undecided, no_finite_example }
}

// Returns the locations of the subschemas that have no finite value, and those it couldn't decide.
fn find_empty_schemas(rules: Rules, edit table: Table) -> (List<Text>, List<Omission>) {
  var empty = List<Text>(), undecided = List<Omission>()
  for id: Id, rule in rules.list {
    if rule.role != :schema and id != rules.root() { continue }
    found = search.find_smallest(rules, edit table, id) catch _ {
      label = Label { location: rule.location, description: "has a finite example" }
      undecided.push(Omission { label, reason: :gave_up })
      continue
    }

    if found is none { empty.push(rule.location) }
  }

  (empty, undecided)
}
