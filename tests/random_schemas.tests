// Small random schemas, and all the small documents that they could tell apart.

import json { Tree }
import random { Rng }
import ./model
import ./plain_patterns { random_pattern }

const types: List<Text> = [
  `"null"`,
  `"boolean"`,
  `"integer"`,
  `"number"`,
  `"string"`,
  `"array"`,
  `"object"`,
]

const literals: List<Text> = ["null", "false", "0", "1", "0.5", `""`, `"a"`, "[]", "[0]", `{"a":1}`]
const numbers: List<Text> = ["-1", "0", "0.5", "1", "2"]

// Those of these that have a longest match have none of over two characters.
const patterns: List<Text> = [
  "a",
  "^b",
  "^a*$",
  "^[ab]$",
  `^a{1,2}$`,
  "^(ab?)?$",
  "^(aa)+$",
  "[^a]$",
  "[]",
]

// Returns a schema with two definitions. They refer to each other and to the root, but never in a
// circle that stays on one value.
pub fn random_schema(seed: u64) -> Text {
  var rng = random.new(seed)
  a = keywords(edit rng, 1, ["#/$defs/b"])
  b = keywords(edit rng, 1, [])
  var root = keywords(edit rng, 2, ["#/$defs/a", "#/$defs/b"])
  if rng.below(2) == 0 { root = with_parts(edit rng, root) }
  `{` + root + `, "$defs": {"a": {` + a + `}, "b": {` + b + "}}}"
}

// Adds a demand for parts, since null or another lone value meets nearly all random keywords.
fn with_parts(edit rng: Rng, root: Str) -> Text {
  demand = pick(edit rng, [
    `"type": "array", "minItems": 1, "items": `,
    `"type": "array", "minItems": 2, "items": `,
    `"type": "object", "required": ["a"], "additionalProperties": `,
    `"type": ["object", "string"], "minProperties": 1, "minLength": 2, "additionalProperties": `,
  ])

  demand + subschema(edit rng, 1, ["#/$defs/a", "#/$defs/b"]) + `, "allOf": [{` + root + "}]"
}

fn subschema(edit rng: Rng, depth: Int, targets: [Text]) -> Text {
  match rng.below(12) {
    0 => "false"
    1 => "true"
    2..=4 if not targets.is_empty() => `{"$ref": "` + pick(edit rng, targets) + `"}`
    else => `{` + keywords(edit rng, depth, targets) + "}"
  }
}

fn subschemas(edit rng: Rng, depth: Int, targets: [Text]) -> Text {
  "[" + List.filled_by(1 + rng.below(3), _ => subschema(edit rng, depth, targets)).join(", ") + "]"
}

fn keywords(edit rng: Rng, depth: Int, targets: [Text]) -> Text {
  var chosen = Map<Text, Text>()
  for _ in 0..1 + rng.below(3) {
    (keyword, argument) = if depth > 0 and rng.below(2) == 0 {
      applicator(edit rng, depth - 1, targets)
    } else {
      assertion(edit rng)
    }

    chosen[keyword] = argument
  }

  if not targets.is_empty() and rng.below(5) == 0 {
    chosen["$ref"] = json.quote(pick(edit rng, targets))
  }

  chosen.map((keyword, argument) => "{json.quote(keyword)}: {argument}").join(", ")
}

fn assertion(edit rng: Rng) -> (Text, Text) {
  match rng.below(14) {
    0 | 1 => ("type", pick(edit rng, types))
    2 => ("type", "[{pick(edit rng, types)}, {pick(edit rng, types)}]")
    3 => ("const", pick(edit rng, literals))
    4 => ("enum", "[{pick(edit rng, literals)}, {pick(edit rng, literals)}]")
    5 | 6 => (
      pick(edit rng, ["minimum", "maximum", "exclusiveMinimum", "exclusiveMaximum"]),
      pick(edit rng, numbers),
    )
    7 => ("multipleOf", pick(edit rng, ["0.5", "1.5", "2"]))
    8 => ("required", pick(edit rng, [`["a"]`, `["b"]`, `["a", "b"]`]))
    12 | 13 => ("pattern", json.quote(pick(edit rng, patterns)))
    else => (
      pick(edit rng, ["min", "max"]) + pick(edit rng, ["Length", "Items", "Properties"]),
      "{rng.below(3)}",
    )
  }
}

fn applicator(edit rng: Rng, depth: Int, targets: [Text]) -> (Text, Text) {
  anywhere: List<Text> = ["#", "#/$defs/a", "#/$defs/b"]
  match rng.below(9) {
    0 | 1 => (
      "properties",
      `{"a": `
        + subschema(edit rng, depth, anywhere)
        + `, "b": `
        + subschema(edit rng, depth, anywhere)
        + "}",
    )
    2 | 3 =>
      (pick(edit rng, ["items", "additionalProperties"]), subschema(edit rng, depth, anywhere))
    4 => ("prefixItems", subschemas(edit rng, depth, anywhere))
    5 => ("not", subschema(edit rng, depth, targets))
    else => (pick(edit rng, ["allOf", "anyOf", "oneOf"]), subschemas(edit rng, depth, targets))
  }
}

// Returns a schema that holds one value to one definition in several ways, so that waiving one of
// its constraints can mend some subschemas and spoil others.
pub fn random_tangled_schema(seed: u64) -> Text {
  var rng = random.new(seed)
  holder = pick(edit rng, ["X", "X", `{"items": X}`, `{"properties": {"a": X}}`])
  parts = List.filled_by(1 + rng.below(2), _ => {
    if rng.below(2) == 0 { return holder.replace("X", tangle(edit rng, 3, "X")) }
    tangle(edit rng, 3, holder)
  })

  `{"allOf": [` + parts.join(", ") + `], "$defs": {"a": {` + keywords(edit rng, 0, []) + "}}}"
}

// Each leaf is the holder, with a subschema in place of its X.
fn tangle(edit rng: Rng, depth: Int, holder: Str) -> Text {
  match rng.below(if depth > 0 { 10 } else { 3 }) {
    0 | 1 => holder.replace("X", `{"$ref": "#/$defs/a"}`)
    2 => holder.replace("X", subschema(edit rng, 0, []))
    3 => `{"not": ` + tangle(edit rng, depth - 1, holder) + "}"
    4 => `{"not": {"not": ` + tangle(edit rng, depth - 1, holder) + "}}"
    else => {
      branches = List.filled_by(2 + rng.below(3) / 2, _ => tangle(edit rng, depth - 1, holder))
      keyword = pick(edit rng, ["allOf", "anyOf", "anyOf", "oneOf", "oneOf"])
      "\{{json.quote(keyword)}: [{branches.join(", ")}]}"
    }
  }
}

// Returns a schema for a string that a pattern has a say in.
pub fn random_string_schema(seed: u64) -> Text {
  var rng = random.new(seed)
  loop {
    source = `{"type": "string", ` + string_keywords(edit rng, 2) + "}"
    if source.contains("pattern") { return source }
  }
}

fn string_keywords(edit rng: Rng, depth: Int) -> Text {
  texts: List<Text> = [`""`, `"a"`, `"b"`, `"aa"`, `"ab"`, `"ba"`, `"bb"`, `"abb"`]
  var chosen = Map<Text, Text>()
  for _ in 0..1 + rng.below(1 + depth) {
    match rng.below(if depth > 0 { 11 } else { 7 }) {
      0..=3 => chosen["pattern"] = json.quote(random_pattern(edit rng, 1))
      4 | 5 => chosen[pick(edit rng, ["minLength", "maxLength"])] = "{rng.below(4)}"
      6 => chosen["enum"] =
        "[" + List.filled_by(1 + rng.below(4), _ => pick(edit rng, texts)).join(", ") + "]"
      7 => chosen["not"] = `{` + string_keywords(edit rng, depth - 1) + "}"
      else => {
        branches = List.filled_by(2, _ => `{` + string_keywords(edit rng, depth - 1) + "}")
        chosen[pick(edit rng, ["allOf", "anyOf", "oneOf"])] = "[" + branches.join(", ") + "]"
      }
    }
  }

  chosen.map((keyword, argument) => "{json.quote(keyword)}: {argument}").join(", ")
}

pub fn pick(edit rng: Rng, choices: [Text]) -> Text { choices[rng.below(choices.size)] }

// Returns documents of up to three values, made of the scalars and names that the schemas use.
pub fn small_documents() -> List<Tree> {
  leaves: List<Text> = ["null", "true", "0", "0.5", "1", `""`, `"a"`, "[]", `{}`]
  others: List<Text> = [
    "false",
    "-2",
    "-1",
    "-0.5",
    "1.5",
    "2",
    "3",
    `"b"`,
    `"aa"`,
    `"ab"`,
    `"aaa"`,
    "[0,0,0]",
    `{"a":0,"b":0,"c":0}`,
  ]
  wrappers: List<Text> = ["[X]", `{"a":X}`, `{"b":X}`, `{"c":X}`]
  doubles: List<Text> = ["[X,Y]", `{"a":X,"b":Y}`, `{"a":X,"c":Y}`]

  once = wrappers.flat_map(wrapper => (leaves + others).map(inner => wrapper.replace("X", inner)))
  twice = wrappers.flat_map(
    outer => wrappers.flat_map(
      wrapper => leaves.map(leaf => outer.replace("X", wrapper.replace("X", leaf)))
    )
  )
  pairs = doubles.flat_map(
    double => leaves.flat_map(x => leaves.map(y => double.replace("X", x).replace("Y", y)))
  )
  (leaves + others + once + twice + pairs).map(source => model.parse(source))
}

// Returns a schema of any kind with formats added, or one that's all about them.
pub fn random_schema_with_formats(seed: u64, is_general: Bool) -> Text {
  if not is_general { return random_schema_of_texts(seed) }
  random_schema(seed)
    .replace(`"type": `, `"format": "date", "type": `)
    .replace(`"number"`, `"string"`)
}

// Returns a schema whose documents are mostly made of strings. It has formats, and limits, values
// and patterns that tell their samples apart, so that a sample often changes some branch's verdict.
fn random_schema_of_texts(seed: u64) -> Text {
  var rng = random.new(seed)
  depth = rng.below(3)
  texts = text_keywords(edit rng, 1)
  root = holder(edit rng, depth, rng.below(2) == 0)
  `{` + root + `, "$defs": {"text": {` + texts + "}}}"
}

// Asks for strings that are `depth` levels down, in arrays or in objects.
fn holder(edit rng: Rng, depth: Int, is_array: Bool) -> Text {
  if depth == 0 {
    return `"type": "string", "allOf": [` + about_parts(edit rng, 0, false, 2) + "]"
  }

  inner = holder(edit rng, depth - 1, is_array)
  demand = if is_array {
    `"type": "array", "minItems": 2, "items": `
  } else {
    `"type": "object", "required": ["a", "b"], "additionalProperties": `
  }

  demand + `{` + inner + `}, "allOf": [` + about_parts(edit rng, depth, is_array, 2) + "]"
}

// Returns a subschema about the strings that are `depth` levels down.
fn about_parts(edit rng: Rng, depth: Int, is_array: Bool, nesting: Int) -> Text {
  if nesting > 0 and rng.below(2) == 0 {
    branches = List.filled_by(2, _ => about_parts(edit rng, depth, is_array, nesting - 1))
    keyword = pick(edit rng, ["allOf", "anyOf", "anyOf", "oneOf", "oneOf", "not"])
    argument = if keyword == "not" { branches[0] } else { "[{branches.join(", ")}]" }
    return "\{{json.quote(keyword)}: {argument}}"
  }

  if depth == 0 {
    return if rng.below(4) == 0 {
      `{"$ref": "#/$defs/text"}`
    } else {
      `{` + text_keywords(edit rng, 0) + "}"
    }
  }

  var form = pick(
    edit rng,
    if is_array {
      [`{"items": X}`, `{"prefixItems": [X, Y]}`, `{"prefixItems": [X], "items": Y}`]
    } else {
      [
        `{"additionalProperties": X}`,
        `{"properties": {"a": X, "b": Y}}`,
        `{"properties": {"b": Y}}`,
      ]
    },
  )

  for name in ["X", "Y"] {
    form = form.replace(name, about_parts(edit rng, depth - 1, is_array, 0))
  }

  form
}

fn text_keywords(edit rng: Rng, least: Int) -> Text {
  formats: List<Text> = [`"date"`, `"time"`, `"email"`, `"ipv4"`, `"other"`]
  texts: List<Text> = [`""`, `"a"`, `"2000-01-01"`, `"192.0.2.1"`]
  var chosen = Map<Text, Text>()
  if rng.below(3) > 0 { chosen["format"] = pick(edit rng, formats) }
  for _ in 0..least + rng.below(2) {
    match rng.below(6) {
      0 | 1 => chosen["minLength"] = pick(edit rng, ["1", "9", "10", "11"])
      2 | 3 => chosen["maxLength"] = pick(edit rng, ["0", "8", "9", "10", "13"])
      4 => chosen["enum"] = "[{pick(edit rng, texts)}, {pick(edit rng, texts)}]"
      else => chosen["pattern"] = json.quote(pick(edit rng, ["^a", "0", "^a*$", "^[^@]*$", "0$"]))
    }
  }

  chosen.map((keyword, argument) => "{json.quote(keyword)}: {argument}").join(", ")
}
