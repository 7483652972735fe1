"""Checks schemas in each draft against that draft's own validator."""

import itertools
import json
import unittest

from common import DRAFTS, FIELDS, jsonschema, load, needs_jsonschema
from stet_boundary import Schema, SchemaError

# Each of these uses a keyword that some draft has and another hasn't, or reads in its own way.
DISPUTED = [
    {"const": 3},
    {"multipleOf": 5, "minimum": 1},
    {"divisibleBy": 5, "minimum": 1},
    {"extends": {"minimum": 10}, "minimum": 1},
    {"disallow": "null"},
    {"minProperties": 1},
    {"anyOf": [{"type": "integer"}]},
    {"prefixItems": [{"type": "integer"}], "items": {"type": "string"}},
    {"$ref": "#/definitions/whole", "maximum": 3},
    *(
        {
            keyword: "http://example.com/inner",
            "definitions": {"whole": {"type": "string"}},
            "items": {"$ref": "#/definitions/whole"},
        }
        for keyword in ("id", "$id")
    ),
]


@needs_jsonschema
class Dialects(unittest.TestCase):
    def test_a_schema_is_refused_or_read_as_its_own_draft_reads_it(self):
        shared = {"definitions": {"whole": {"type": "integer"}}}
        for draft, inner in itertools.product(DRAFTS, [*FIELDS, *DISPUTED, {"pattern": "^a+$"}]):
            schema = {"$schema": draft, "properties": {"a": inner}, **shared}
            validator = jsonschema.validators.validator_for(schema)(load(json.dumps(schema)))
            for text, root in [(schema, "#"), ({"part": schema, **shared}, "#/part")]:
                with self.subTest(draft=draft, inner=inner, root=root):
                    try:
                        report = Schema(json.dumps(text), root).examples()
                    except SchemaError:
                        self.assertIn(draft, DRAFTS if "$id" in inner else DRAFTS[:-1])
                        continue
                    for document in [report.smallest] + [each.document for each in report.valid]:
                        self.assertTrue(validator.is_valid(load(document)), document)
                    for example in report.invalid:
                        self.assertFalse(validator.is_valid(load(example.document)), example)
