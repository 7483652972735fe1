// Unions whose branches hold the union again, as the kinds of node in a syntax tree do.

import boundary { Schema }

const leaf = `{"type": "object", "required": ["tag"], "properties": {"tag": {"const": TAG}}}`

const pair = `{"type": "object", "required": ["tag", "left", "right"], "properties": {"tag": {"const": TAG}, "left": CHILD, "right": CHILD}}`

// Returns a union of `count` kinds. One is a leaf, and each of the others has two children. In
// `child`, UNION stands for the union written out again.
fn tree(keyword: Str, count: Int, leaf_tag: Int, child: Str) -> Schema {
  branches = List.filled_by(count, tag => `{"$ref": "#/$defs/` + "{tag}" + `"}`)
  union = `"` + keyword + `": [` + branches.join(", ") + "]"
  kinds = List.filled_by(count, tag => {
    (`"TAG": ` + (if tag == leaf_tag { leaf } else { pair }))
      .replace("TAG", "{tag}")
      .replace("CHILD", child.replace("UNION", union))
  })

  Schema(`{` + union + `, "$defs": {` + kinds.join(", ") + "}}")
}

test "a tree with fifty kinds of node takes the one that ends" {
  report = tree("oneOf", 50, 0, `{"$ref": "#"}`).examples()
  expect report.smallest == `{"tag":0}` and report.not_isolated == []
  expect report.not_reached.map(omission => "{omission.label}: {omission.reason.name}")
    == ["#/oneOf breaks oneOf by matching several branches: impossible"]
}
