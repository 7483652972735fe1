// Checks the examples at a number's limit against trying every number, in schemas whose numbers
// have different counts of decimal places.

import boundary { Example, Schema }
import json { Tree }
import random { Rng }
import ./model { Model, Site, parse, part }
import ./random_schemas { pick }

const numbers: List<Text> = ["-0.1", "-0.01", "0", "0.01", "0.03", "0.1", "0.12", "0.2"]
const limits: List<Text> = ["minimum", "maximum", "exclusiveMinimum", "exclusiveMaximum"]

fn random_limit(edit rng: Rng) -> Text {
  `{"` + pick(edit rng, limits) + `": ` + pick(edit rng, numbers) + "}"
}

// Returns a schema for the items of an array, or for the array. A choice about the array is harder,
// since the search for the item can't see it.
fn random_condition(edit rng: Rng, depth: Int, is_for_array: Bool) -> Text {
  if depth > 0 and rng.below(3) > 0 {
    first = random_condition(edit rng, depth - 1, is_for_array)
    if rng.below(4) == 0 { return `{"not": ` + first + "}" }
    second = random_condition(edit rng, depth - 1, is_for_array)
    return `{"` + pick(edit rng, ["allOf", "anyOf", "oneOf"]) + `": [` + "{first}, {second}]}"
  }

  if is_for_array {
    return `{"items": ` + random_condition(edit rng, depth, false) + "}"
  }

  if rng.below(2) == 0 { return random_limit(edit rng) }
  `{"enum": [` + List.filled_by(3, _ => pick(edit rng, numbers)).join(", ") + "]}"
}

fn thousandths(number: Tree) -> Int {
  number.as_float().map(value => (value * 1000.0).round())?.to_int() else panic("it's a number")
}

// Returns how far an array's one number is from the limit. Both are in thousandths.
fn gap(document: Str, limit: Int) -> Int {
  (thousandths(part(parse(document), "/0")) - limit).abs()
}

// Returns each number of the schemas, and one just to either side. All others are like one of them.
fn rivals() -> List<Text> {
  numbers.flat_map(text => {
    number = text.to_float() else panic("it's a number")
    [(number - 0.001).to_fixed(3), text, (number + 0.001).to_fixed(3)].map(near => "[{near}]")
  })
}

fn shows_the_same(model: Model, example: Example, rival: Str) -> Bool {
  document = parse(rival)
  if example.label.aim == :at_limit { return model.accepts(document) }
  not model.accepts(document)
    and model.is_mended_by(document, Site { location: example.label.location, path: "/0" })
}

test "no number is nearer to a limit than its example, unless there's no nearest" (seed: u64) {
  var rng = random.new(seed)
  source = `{"maxItems": 1, "items": LIMIT, "allOf": [CONDITION]}`
    .replace("LIMIT", random_limit(edit rng))
    .replace("CONDITION", random_condition(edit rng, 2, true))
  model = Model(source)
  report = Schema(source).examples() catch e {
    expect e is :no_finite_example(_)
    expect not (rivals() + ["null", "[null]"]).any(rival => model.accepts(parse(rival)))
    return
  }

  for example in report.valid + report.invalid {
    if not example.label.location.starts_with("#/items/") { continue }
    limit = thousandths(model.at(example.label.location))
    gaps = rivals()
      .filter(rival => shows_the_same(model, example, rival))
      .map(rival => gap(rival, limit))
    least = gaps.min() else panic("the example is like one of them")

    // If the least is beside one of the schema's numbers, there's always a nearer one. The example
    // is then within a unit of that edge, in the first decimal place that it and the limit lack.
    edge = least / 10 * 10
    unit =
      [100, 10].first_where(step => edge % (step * 10) == 0 and limit % (step * 10) == 0) else 1
    expect gap(example.document, limit) <= if edge == least { edge } else { edge + unit }
  }
}
