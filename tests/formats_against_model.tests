// Checks the samples on random schemas, against the report that each has without its formats.

import boundary { Example, Label, Limits, Report, Schema }
import json { Tree }
import ./helpers { report_if_any }
import ./model { Model, Site, parse, part, parts, paths, size }
import ./plain_labels { gap_if_true, is_breaking }
import ./random_schemas { random_schema_with_formats, small_documents }

// Those that the random schemas use, in the order of the table in README.md.
const samples: List<(Text, Text)> = [
  ("date", "2000-01-01"),
  ("time", "00:00:00Z"),
  ("email", "a@example.com"),
  ("ipv4", "192.0.2.1"),
]

fn without_formats(source: Str) -> Text { source.replace(`"format"`, `"x-format"`) }

fn limits_for(room: u8) -> Limits {
  if room % 2 == 0 { Limits {} } else { Limits { max_size: Int(room) % 50 } }
}

test "formats change nothing but the text of strings, and never make an example untrue" (
  seed: u64,
  room: u8,
) {
  set_time_limit(120s)
  source = random_schema_with_formats(seed, each(false, true))
  limits = limits_for(room)
  (schema, plain_schema) = (Schema(source), Schema(without_formats(source)))
  for document in small_documents().map(tree => json.encode(tree)) {
    expect schema.accepts(document) == plain_schema.accepts(document)
  }

  report = report_if_any(source, limits)
  expect report.map(each => outline(each))
    == report_if_any(without_formats(source), limits).map(each => outline(each))

  model = Model(source)
  for example in examples_in(report) {
    expect gap_if_true(model, example) is not none
    expect size(parse(example.document)) <= limits.max_size
  }
}

test "each string has the sample that trying them one at a time gives it" (seed: u64, room: u8) {
  set_time_limit(120s)
  source = random_schema_with_formats(seed, each(false, true))
  limits = limits_for(room)
  model = Model(source)
  plain = examples_in(report_if_any(without_formats(source), limits))
  expect examples_in(report_if_any(source, limits))
    == plain.map(example => with_samples(model, example, limits))
}

fn examples_in(report: Report?) -> List<Example> {
  if report is some(found) { found.valid + found.invalid } else { [] }
}

// Returns the report with the strings of its examples emptied.
fn outline(report: Report) -> Report {
  Report {
    ..report,
    valid: report.valid.map(example => emptied(example)),
    invalid: report.invalid.map(example => emptied(example)),
  }
}

fn emptied(example: Example) -> Example {
  Example { ..example, document: written(parse(example.document), "", (_, _) => "") }
}

fn with_samples(model: Model, plain: Example, limits: Limits) -> Example {
  waived = if is_breaking(plain.label) {
    Site { location: plain.label.location, path: plain.path }
  } else {
    none
  }

  top = Site { location: "#", path: "" }
  var example = plain, taken = Set<(Text, Text)>()
  loop {
    start = parse(example.document)
    for path in paths(start) {
      text = part(start, path).as_text() else continue
      formats = model.formats(top, start, path, waived, [])
      own_formats = model.formats(top, start, path, waived, other_branches(model, plain.label))
      for (format, sample) in samples.sorted_by(((name, _)) => not own_formats.has(name)) {
        if not formats.has(format) { continue }
        if text == sample { break }
        document =
          written(parse(example.document), "", (at, own) => if at == path { sample } else { own })
        tried = Example { ..example, document }
        if fits(model, plain, tried, limits) and taken.add((path, format)) {
          example = tried
          break
        }
      }
    }

    if parse(example.document) == start { return example }
  }
}

// If the label is that of one branch of an anyOf, returns the locations of the others.
fn other_branches(model: Model, label: Label) -> List<Text> {
  some(:alternative(taken)) = label.aim else return []
  if not label.location.ends_with("/anyOf") { return [] }
  parts(model.at(label.location))
    .filter(((index, _)) => index != "{taken}")
    .map(((index, _)) => "{label.location}/{index}")
}

// A string that breaks a pattern isn't at a limit, so it may have any length.
fn fits(model: Model, plain: Example, tried: Example, limits: Limits) -> Bool {
  gap = gap_if_true(model, tried) else return false
  breaks_pattern = is_breaking(plain.label) and plain.label.location.ends_with("/pattern")
  size(parse(tried.document)) <= limits.max_size
    and (breaks_pattern or gap == gap_if_true(model, plain))
}

// Returns a document's JSON, with each string replaced by what its path and its text give.
fn written(tree: Tree, path: Str, replaced: fn(Str, Str) -> Text) -> Text {
  if tree is :text(text) { return json.quote(replaced(path, text)) }
  var pieces = List<Text>()
  for (token, inner) in parts(tree) {
    name = if tree is :object(_) { json.quote(token) + ":" } else { "" }
    pieces.push(name + written(inner, "{path}/{token}", replaced))
  }

  match tree {
    :list(_) => "[" + pieces.join(",") + "]"
    :object(_) => `{` + pieces.join(",") + "}"
    else => json.encode(tree)
  }
}
