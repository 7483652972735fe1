// Schemas that a plain search would take far too long over.

import boundary { Schema }

// Returns a schema with `count` branches, in each of which N stands for its index.
fn union(keyword: Str, count: Int, branch: Str) -> Schema {
  branches = List.filled_by(count, index => branch.replace("N", "{index}"))
  Schema(`{"` + keyword + `": [` + branches.join(", ") + "]}")
}

test "a limit that's too large to reach isn't searched for in the whole schema" {
  branch = `{"type": "object", "required": ["tag"], "properties": {"text": {"maxLength": 2147483647}, "fieldN": {"type": "null"}, "tag": {"const": N}}}`
  report = union("oneOf", 40, branch).examples()
  expect report.not_isolated.map(omission => omission.reason.name) == List.filled(40, "too_large")
}
