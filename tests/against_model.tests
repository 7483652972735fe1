// Checks reports on random schemas against the plain validator. What a report calls smallest,
// nearest or impossible is checked by trying all the small documents.

import boundary { Label, Limits, NoExamples, Report, Schema }
import json { Tree }
import ./expected_labels { applied_subschemas, labels, subschemas }
import ./helpers { report_if_any }
import ./model { Model, parse, size }
import ./plain_labels { Specimen, gap_if_true, is_breaking }
import ./plain_patterns { strings_up_to }
import ./random_schemas {
  random_schema, random_string_schema, random_tangled_schema, small_documents,
}

test "no valid document is smaller than the smallest, and an empty type has none" (seed: u64) {
  source = random_schema(seed)
  model = Model(source)
  documents = small_documents()
  valid = documents.filter(document => model.accepts(document))
  report = Schema(source).examples() catch e {
    expect e is :no_finite_example(["#", ..]) and valid == []
    return
  }

  smallest = parse(report.smallest)
  expect model.accepts(smallest)
  expect valid.filter(document => size(document) < size(smallest)) == []
  for location in report.no_finite_example {
    expect documents.filter(document => model.accepts(document, location)) == []
  }

  // A subschema that isn't listed has an example of its own.
  for location in subschemas(model) {
    if report.no_finite_example.has(location) or model.at(location) == :bool(false) { continue }
    expect model.accepts(parse(Schema(source, location).examples().smallest), location)
  }
}

test "each constraint is isolated or listed, and not both" (seed: u64) {
  source = random_schema(seed)
  report = report_if_any(source) else return
  isolated = Set.of(report.invalid.map(example => example.label.location))
  listed = Set.of(report.not_isolated.map(omission => omission.label.location))
  model = Model(source)
  expect isolated.union(listed) == Set.of(model.constraints("#"))
  expect not isolated.has_any(listed)
  for omission in report.not_isolated + report.not_reached {
    expect omission.reason is :impossible | :not_applied
  }
}

test "each limit, alternative, optional part and way of breaking is in the report once" (
  seed: u64,
) {
  source = random_schema(seed)
  report = report_if_any(source) else return
  model = Model(source)
  expected = subschemas(model).flat_map(location => labels(model, location))
  reported = (report.valid + report.invalid).map(example => example.label)
    + (report.not_isolated + report.not_reached).map(omission => omission.label)
  expect reported.size == expected.size
  expect expected.filter(
    label => reported.count(other => other == label) != expected.count(other => other == label)
  ) == []
}

test "the reason is not_applied just for what's in an unused definition or under a not" (
  seed: u64,
) {
  source = random_schema(seed)
  report = report_if_any(source) else return
  model = Model(source)
  applied = applied_subschemas(model)
  unused = subschemas(model).filter(location => not applied.has(location))
  omissions = report.not_isolated + report.not_reached
  expect Set.of(omissions.filter(each => each.reason == :not_applied).map(each => each.label))
    == Set.of(unused.flat_map(location => labels(model, location)))
}

test "a valid example shows what its label says, as well as any document does" (seed: u64) {
  source = random_schema(seed)
  report = report_if_any(source) else return
  model = Model(source)
  rivals = small_documents().map(document => Specimen(model, document))

  for example in report.valid {
    expect not is_breaking(example.label)
    gap = gap_if_true(model, example) else panic("{example} is untrue to its label")
    expect nearer_than(gap, model, example.label, rivals) == []
  }

  for omission in report.not_reached {
    if is_breaking(omission.label) { continue }
    expect nearer_than(F64.infinity(), model, omission.label, rivals) == []
  }
}

// Returns the rivals that do what a label says, and have less than this gap.
fn nearer_than(gap: F64, model: Model, label: Label, rivals: [Specimen]) -> List<Tree> {
  rivals
    .filter(rival => rival.least_gap(model, label) is some(other) and other < gap)
    .map(rival => rival.document)
}

test "an invalid example breaks just its constraint, and none exists for one that's listed" (
  seed: u64,
) {
  set_time_limit(120s)
  expect_invalid_examples(random_schema(seed))
}

test "invalid examples are right where one definition is in branches, under nots and in overlaps" (
  seed: u64,
) {
  set_time_limit(120s)
  expect_invalid_examples(random_tangled_schema(seed))
}

fn expect_invalid_examples(source: Str) {
  report = report_if_any(source) else return
  model = Model(source)
  rivals = small_documents().map(document => Specimen(model, document))

  for example in report.invalid {
    expect is_breaking(example.label)
    gap = gap_if_true(model, example) else panic("{example} is untrue to its label")
    if gap == 0.0 { continue }
    expect nearer_than(gap, model, example.label, rivals) == []
  }

  for omission in report.not_isolated + report.not_reached {
    if omission.reason != :impossible or not is_breaking(omission.label) { continue }
    expect nearer_than(F64.infinity(), model, omission.label, rivals) == []
  }
}

test "each example for a string with patterns is the first that trying them all finds" (seed: u64) {
  set_time_limit(120s)
  source = random_string_schema(seed)
  model = Model(source)
  strings = strings_up_to(3).map(text => Tree.text(text))
  first_valid = strings.first_where(document => model.accepts(document))
  report = report_if_any(source) else {
    expect first_valid is none
    return
  }

  expect if first_valid is some(first) { parse(report.smallest) == first }
  rivals = strings.map(document => Specimen(model, document))
  for example in report.valid + report.invalid {
    if example.label.location == "#/type" { continue }
    own = Specimen(model, parse(example.document))
    expect gap_if_true(model, example) is not none

    // Of equals, the first is taken, so the example only wins if it's better than all of the
    // others.
    gaps = (rivals + [own]).filter_map(
      rival => (rival.document, try rival.least_gap(model, example.label))
    )
    expect gaps.min_by(((_, gap)) => gap)?.0 == own.document
  }

  for omission in report.not_isolated + report.not_reached {
    expect omission.reason is :impossible | :not_applied
    expect nearer_than(F64.infinity(), model, omission.label, rivals) == []
  }
}

test "tight limits never make something look impossible" (seed: u64, steps: u8, room: u8) {
  source = random_schema(seed)
  full = report_if_any(source) else return
  limits = Limits { max_size: Int(room) % 8 + 1, max_steps: Int(steps) * 4 }
  tight = Schema(source).examples(limits) catch e {
    expect e is :too_large | :gave_up
    return
  }

  omissions = full.not_isolated + full.not_reached
  for omission in tight.not_isolated + tight.not_reached {
    expect if omission.reason == :impossible { omissions.has(omission) }
  }

  expect tight.no_finite_example.all(location => full.no_finite_example.has(location))
}

test "few steps never leave an example further from its limit, or a smaller document unmentioned" (
  seed: u64,
  steps: u8,
) {
  source = random_schema(seed)
  full = report_if_any(source) else return
  hurried = Schema(source).examples(Limits { max_steps: Int(steps) * 2 }) catch e {
    expect e is :gave_up
    return
  }

  is_in_doubt = hurried.not_reached.first()?.label.description == "has no smaller example"
  expect is_in_doubt or size(parse(hurried.smallest)) == size(parse(full.smallest))

  model = Model(source)
  gaps = Map.of_pairs(
    (full.valid + full.invalid).filter_map(each => (each.label, try gap_if_true(model, each)))
  )
  for example in hurried.valid + hurried.invalid {
    expect gaps.get(example.label) == try gap_if_true(model, example)
  }
}

test "a document is built just if it's within max_size" (seed: u64, room: u8) {
  source = random_schema(seed)
  full = report_if_any(source) else return
  limits = Limits { max_size: Int(room) % 6 + 1 }
  if size(parse(full.smallest)) > limits.max_size {
    expect Schema(source).examples(limits) fails NoExamples.too_large
    return
  }

  tight = Schema(source).examples(limits)
  for example in tight.valid + tight.invalid {
    expect size(parse(example.document)) <= limits.max_size
  }

  too_large = too_large_labels(tight)
  model = Model(source)
  for example in full.valid + full.invalid {
    // A limit is too large if it is for its own subschema, even where the rest keeps further from
    // it.
    gap = try gap_if_true(model, example)
    if gap > if is_breaking(example.label) { 1.0 } else { 0.0 } { continue }
    expect if too_large.has(example.label) { size(parse(example.document)) > limits.max_size }
  }
}

// The smallest document only just fits, so a search that settles for a larger one is past the
// limit.
test "few steps never make something look too large" (seed: u64, room: u8) {
  set_time_limit(120s)
  source = random_schema(seed)
  full = report_if_any(source) else return
  schema = Schema(source)
  max_size = size(parse(full.smallest)) + Int(room) % 3
  expected = too_large_labels(schema.examples(Limits { max_size }))
  for max_steps in [20, 30, 45, 70, 100, 150, 220, 330] {
    hurried = schema.examples(Limits { max_size, max_steps }) catch e {
      expect e is :gave_up
      continue
    }

    expect expected.has_all(too_large_labels(hurried))
  }
}

fn too_large_labels(report: Report) -> Set<Label> {
  omissions = report.not_isolated + report.not_reached
  Set.of(omissions.filter(each => each.reason == :too_large).map(each => each.label))
}
