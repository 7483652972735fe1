// Unions whose branches hold the union again, as the kinds of node in a syntax tree do.

import boundary { Limits, Schema }

const leaf = `{"type": "object", "required": ["tag"], "properties": {"tag": {"const": TAG}}}`

const pair = `{"type": "object", "required": ["tag", "left", "right"], "properties": {"tag": {"const": TAG}, "left": CHILD, "right": CHILD}}`

// Returns a union of `count` kinds. One is a leaf, and each of the others has two children. In
// `child`, UNION stands for the union written out again.
fn tree(keyword: Str, count: Int, leaf_tag: Int, child: Str) -> Schema {
  branches = List.filled_by(count, tag => `{"$ref": "#/$defs/` + "{tag}" + `"}`)
  union = `"` + keyword + `": [` + branches.join(", ") + "]"
  kinds = List.filled_by(count, tag => {
    (`"TAG": ` + (if tag == leaf_tag { leaf } else { pair }))
      .replace("TAG", "{tag}")
      .replace("CHILD", child.replace("UNION", union))
  })

  Schema(`{` + union + `, "$defs": {` + kinds.join(", ") + "}}")
}

test "a tree with fifty kinds of node takes the one that ends" {
  report = tree("oneOf", 50, 0, `{"$ref": "#"}`).examples()
  expect report.smallest == `{"tag":0}` and report.not_isolated == []
  expect report.not_reached.map(omission => "{omission.label}: {omission.reason.name}")
    == ["#/oneOf breaks oneOf by matching several branches: impossible"]
}

type KindCount = Int where 2 <= it <= 20

// The ways that real schemas say that a child is one of the union.
table Child | source: Str {
  reference | `{"$ref": "#"}`
  narrowed  | `{"$ref": "#", "type": "object"}`
  widened   | `{"anyOf": [{"$ref": "#"}, {"const": "a long word"}]}`
  repeated  | `{UNION}`
}

// Each child may have to try each kind, but no more than a few times.
test "the steps that a tree takes grow no faster than its children times its kinds" (
  count: KindCount,
  leaf_place: u8,
  child: Child,
  is_exclusive: Bool,
) {
  set_time_limit(120s)
  leaf_tag = Int(leaf_place) % count
  schema = tree(if is_exclusive { "oneOf" } else { "anyOf" }, count, leaf_tag, child.source)
  report = schema.examples(Limits { max_steps: 400 * count * count })
  expect report.smallest == `{"tag":` + "{leaf_tag}}"
  for omission in report.not_isolated + report.not_reached { expect omission.reason == :impossible }
}
