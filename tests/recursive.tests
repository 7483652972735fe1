// Checks random types that refer to each other against a plain count of their sizes. Their smallest
// documents are often far larger than those that ./against_model can try.

import boundary { Schema }
import json
import random { Rng }
import ./model { Model, parse, size }

const type_count = 5

// A type is a choice of these. A tuple is an array with one item of each of some types.
type Branch = string(Size) | tuple(List<Size>)

fn random_branch(edit rng: Rng) -> Branch {
  if rng.below(4) == 0 { return :string(rng.below(20)) }
  :tuple(List.filled_by(1 + rng.below(3), _ => rng.below(type_count)))
}

fn schema_of(branch: Branch) -> Text {
  match branch {
    :string(length) => `{"type": "string", "minLength": ` + "{length}}"
    :tuple(types) => `{"type": "array", "minItems": COUNT, "prefixItems": [ITEMS]}`
      .replace("COUNT", "{types.size}")
      .replace("ITEMS", types.map(index => `{"$ref": "#/$defs/` + "{index}" + `"}`).join(", "))
  }
}

// Returns the size of each type's smallest document, or none if it has no finite one. A smallest
// document never has a type inside itself, so one pass for each type is enough.
fn smallest_sizes(types: [List<Branch>]) -> List<Int?> {
  var sizes: List<Int?> = types.map(_ => none)
  for _ in types {
    sizes = types.map(branches => branches.filter_map(branch => size_of(branch, sizes)).min())
  }

  sizes
}

fn size_of(branch: Branch, sizes: [Int?]) -> Int? {
  match branch {
    :string(length) => 1 + length
    :tuple(types) => {
      var total = 1
      for index in types { total += try sizes[index] }
      total
    }
  }
}

test "recursive types end as soon as they can, and those that can't are reported" (seed: u64) {
  var rng = random.new(seed)
  types = List.filled_by(type_count, _ => {
    List.filled_by(1 + rng.below(3), _ => random_branch(edit rng))
  })

  definitions = List.filled_by(type_count, index => {
    json.quote("{index}") + `: {"anyOf": [` + types[index].map(schema_of).join(", ") + "]}"
  })

  source = `{"items": {"$ref": "#/$defs/0"}, "$defs": {` + definitions.join(", ") + "}}"
  report = Schema(source).examples()
  for index, expected in smallest_sizes(types) {
    location = "#/$defs/{index}"
    expect report.no_finite_example.has(location) == (expected is none)
    if expected is none { continue }

    smallest = parse(Schema(source, location).examples().smallest)
    expect size(smallest) == expected and Model(source).accepts(smallest, location)
  }
}
