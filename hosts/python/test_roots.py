"""Checks the names by which a root is told from an object that isn't a schema."""

import json
import unittest

from common import DRAFTS, REGISTRY, jsonschema, needs_jsonschema
from stet_boundary import Problem, Schema, SchemaError


def unknown_member(source):
    """Returns the member for which a root is refused as not a schema, if it is."""
    try:
        Schema(json.dumps(source))
    except SchemaError as error:
        if isinstance(error.problem, Problem.not_a_schema):
            return error.problem._0
    return None


class Roots(unittest.TestCase):
    @needs_jsonschema
    def test_each_name_in_a_metaschema_is_known_and_restricts_if_a_validator_applies_it(self):
        defined = {name for uri in REGISTRY for name in REGISTRY.contents(uri)["properties"]}
        validators = [jsonschema.validators.validator_for({"$schema": draft}) for draft in DRAFTS]
        applied = {name for validator in validators for name in validator.VALIDATORS}
        # jsonschema applies these four as part of `if` and `contains`, and `format` only if asked.
        restricting = (applied | {"then", "else", "minContains", "maxContains"}) - {"format"}
        self.assertLess(restricting, defined)
        for name in sorted(defined):
            with self.subTest(name=name):
                self.assertIsNone(unknown_member({name: {}}))
                expected = None if name in restricting else "note"
                self.assertEqual(unknown_member({name: {}, "note": 1}), expected)

    def test_a_root_with_200000_members(self):
        wide = {f"x-{i}": i for i in range(200_000)}
        self.assertEqual(unknown_member({**wide, "note": 1}), "note")
        self.assertIsNone(unknown_member({**wide, "note": 1, "type": "null"}))
