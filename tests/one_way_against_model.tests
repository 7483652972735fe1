// Checks which random OpenAPI 3.0 schemas are refused, against a plain list of all that each holds
// an object to.

import boundary { Schema }
import json { Tree }
import random { Rng }
import ./expected_labels { subschemas }
import ./model { Model, parts }

test "a schema is refused just if it holds one object to a required name and a one-way property" (
  seed: u64,
) {
  var rng = random.new(seed)
  for _ in 0..10 {
    source = random_description(edit rng)
    model = Model(source)
    requirements = subschemas(model).flat_map(location => requirements_in(model, location))
    _ = Schema(source.replace("3.0.3", "3.1.0"))
    _ = Schema(source) catch e {
      expect requirements.any(((entry, keyword)) => e.location == entry and "{e}".contains(keyword))
      expect not requirements.any(((entry, _)) => is_earlier_in_list(entry, e.location))
      continue
    }

    expect requirements == []
  }
}

fn is_earlier_in_list(entry: Str, other: Str) -> Bool {
  entry.cut_last('/').0 == other.cut_last('/').0 and entry < other
}

// An entry of `required` or a one-way keyword, the place in a document that it's about, and the
// branch that each union on the way there has to take.
data Duty { location: Text, path: Text, branches: Map<(Text, Text), Text> }

// Returns the location of each entry of `required` for a one-way property, and of its keyword.
fn requirements_in(model: Model, location: Str) -> List<(Text, Text)> {
  all = duties(model, Duty { location, path: "", branches: Map() }, false)
  keywords = all.filter(duty => duty.location.ends_with("Only"))
  all.filter(duty => not keywords.has(duty)).flat_map(entry => {
    keywords
      .filter(
        keyword => keyword.path == entry.path and keyword.branches.all((union, branch) => {
          (entry.branches.get(union) else branch) == branch
        })
      )
      .map(keyword => (entry.location, keyword.location))
  })
}

fn duties(model: Model, here: Duty, is_property: Bool) -> List<Duty> {
  schema = model.at(here.location)
  var found = List<Duty>()
  for (keyword, argument) in parts(schema) {
    location = "{here.location}/{keyword}"
    match keyword {
      "readOnly" | "writeOnly" => if is_property and argument == :bool(true) {
        found.push(Duty { ..here, location })
      }
      "required" => for (index, name) in parts(argument) {
        path = "{here.path}/{text_of(name)}"
        found.push(Duty { ..here, location: "{location}/{index}", path })
      }
      "$ref" => found += duties(model, Duty { ..here, location: text_of(argument) }, is_property)
      "allOf" | "anyOf" | "oneOf" => for (index, _) in parts(argument) {
        var branch = Duty { ..here, location: "{location}/{index}" }
        if keyword != "allOf" { branch.branches[(location, here.path)] = index }
        found += duties(model, branch, is_property)
      }
      "properties" => for (name, _) in parts(argument) {
        member = Duty { ..here, location: "{location}/{name}", path: "{here.path}/{name}" }
        found += duties(model, member, true)
      }
      "additionalProperties" => for name in ["a", "b", "c"] {
        if schema.get("properties")?.get(name) is not none { continue }
        found += duties(model, Duty { ..here, location, path: "{here.path}/{name}" }, false)
      }
      "items" => found += duties(model, Duty { ..here, location, path: "{here.path}/0" }, false)
      else => {}
    }
  }

  found
}

fn text_of(tree: Tree) -> Text { tree.as_text() else panic("it's a string") }

fn random_description(edit rng: Rng) -> Text {
  a = subschema(edit rng, 2, ["b"])
  b = subschema(edit rng, 2, [])
  halves = List.filled_by(2, _ => subschema(edit rng, 3, ["a", "b"])).join(",")
  `{"openapi":"3.0.3","allOf":[` + halves + `],"$defs":{"a":` + a + `,"b":` + b + "}}"
}

// There's no `not` just inside another, since the two would cancel out.
fn subschema(edit rng: Rng, depth: Int, targets: [Text]) -> Text {
  if not targets.is_empty() and rng.below(4) == 0 {
    return `{"$ref":"#/$defs/` + targets[rng.below(targets.size)] + `"}`
  }

  names: List<Text> = [`["a"]`, `["b"]`, `["b","a"]`]
  var chosen = Map<Text, Text>()
  for _ in 0..1 + rng.below(2) {
    match rng.below(if depth > 0 { 14 } else { 4 }) {
      0 => chosen["readOnly"] = "{rng.below(4) > 0}"
      1 => chosen["writeOnly"] = "{rng.below(4) > 0}"
      2 | 3 => chosen["required"] = names[rng.below(names.size)]
      4..=6 => chosen["properties"] = `{"a":` + subschema(edit rng, depth - 1, targets) + "}"
      7 => chosen["properties"] = `{"b":` + subschema(edit rng, depth - 1, targets) + "}"
      8 => chosen["additionalProperties"] = subschema(edit rng, depth - 1, targets)
      9 => chosen["items"] = subschema(edit rng, depth - 1, targets)
      10 => chosen["not"] = subschema(edit rng, 0, [])
      else => {
        unions: List<Text> = ["allOf", "anyOf", "oneOf"]
        branches = List.filled_by(2, _ => subschema(edit rng, depth - 1, targets))
        chosen[unions[rng.below(3)]] = "[{branches.join(",")}]"
      }
    }
  }

  `{` + chosen.map((keyword, argument) => "{json.quote(keyword)}:{argument}").join(",") + "}"
}
