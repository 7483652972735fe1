"""Checks the built library against someone else's validator, and on large schemas."""

import itertools
import json
import random
import unittest
from decimal import Decimal

from stet_boundary import Problem, Reason, Schema, SchemaError

try:
    from jsonschema import Draft202012Validator
    from jsonschema.validators import validator_for
    from jsonschema_specifications import REGISTRY
except ImportError:
    Draft202012Validator = None

FIELDS = [
    {"type": "integer", "minimum": -(2**63), "maximum": 2**63 - 1},
    {"type": "string", "minLength": 1, "maxLength": 20},
    {"type": "array", "items": {"type": "boolean"}, "minItems": 1, "maxItems": 3},
    {"type": ["number", "null"], "exclusiveMinimum": 0, "maximum": 9.99, "multipleOf": 0.01},
    {"enum": ["red", "gr\u00fcn", 3, [None], {"a": False}]},
    {"anyOf": [{"type": "string", "maxLength": 2}, {"type": "integer", "not": {"const": 0}}]},
    {"type": "object", "additionalProperties": {"type": "integer"}, "maxProperties": 2},
    {"type": "array", "prefixItems": [{"const": "x"}, {"minimum": 0.5}], "items": False},
]


def load(text):
    return json.loads(text, parse_float=Decimal)


def tokens(pointer):
    return [token.replace("~1", "/").replace("~0", "~") for token in pointer.split("/")[1:]]


def find(value, steps):
    for step in steps:
        value = value[int(step)] if isinstance(value, list) else value[step]
    return value


def is_labeled(error, schema, example):
    """Whether an error is the one that the example's label names."""
    steps = tokens(example.label.location)
    if example.label.description == "breaks the schema false":
        return error.schema is False or error.validator_value is False
    if [str(step) for step in error.absolute_path] != tokens(example.path):
        return False
    if example.label.description.startswith("breaks required"):
        is_name = error.message == f"{find(schema, steps)!r} is a required property"
        return is_name and error.schema is find(schema, steps[:-2])
    return error.validator == steps[-1] and error.schema is find(schema, steps[:-1])


def are_explained(errors, schema, example):
    """Whether each error is the labeled one, or has a branch whose errors are all explained."""

    def is_explained(error):
        branches = {}
        for inner in error.context:
            branches.setdefault(tuple(inner.relative_schema_path)[:1], []).append(inner)
        return is_labeled(error, schema, example) or any(
            are_explained(branch, schema, example) for branch in branches.values()
        )

    return bool(errors) and all(map(is_explained, errors))


def is_under_not(omission):
    return "/not/" in omission.label.location


def missed(report):
    return [omission for omission in report.not_isolated if not is_under_not(omission)]


def record(fields, required=(), **more):
    return {"type": "object", "properties": fields, "required": list(required), **more}


def fields(count, start=0):
    return {f"f~/{i}": FIELDS[i % len(FIELDS)] for i in range(start, start + count)}


def random_type(rng, depth):
    kind = rng.randrange(6) if depth else 0
    if kind == 0:
        return rng.choice(FIELDS)
    inner = [random_type(rng, depth - 1) for _ in range(rng.randint(1, 3))]
    if kind == 1:
        return {rng.choice(["anyOf", "oneOf"]): inner}
    if kind == 2:
        item = rng.choice([inner[0], {"$ref": "#"}])
        return {"type": "array", "items": item, "minItems": rng.randrange(3)}
    named = dict(zip(["a", "", "b/c"], inner))
    required = [name for name in named if rng.random() < 0.5]
    return record(named, required, additionalProperties=rng.choice([True, False, {"$ref": "#"}]))


class Examples(unittest.TestCase):
    def compare(self, text, report, every):
        schema = load(text)
        validator = Draft202012Validator(schema)
        for document in [report.smallest] + [each.document for each in report.valid[::every]]:
            self.assertTrue(validator.is_valid(load(document)), f"{document} in {text[:2000]}")
        for example in report.invalid[::every]:
            errors = list(validator.iter_errors(load(example.document)))
            self.assertTrue(are_explained(errors, schema, example), f"{example} in {text[:2000]}")

    def check(self, source, every=1):
        text = json.dumps(source)
        report = Schema(text).examples()
        if Draft202012Validator:
            self.compare(text, report, every)
        for omission in report.not_isolated + report.not_reached:
            reason = Reason.not_applied if is_under_not(omission) else Reason.impossible
            self.assertEqual(omission.reason, reason, omission)
        return report

    def test_random_schemas(self):
        for seed in range(300):
            self.check(record({"top": random_type(random.Random(seed), 3)}))

    def test_an_object_with_500_fields(self):
        wide = fields(500)
        report = self.check(record(wide, list(wide)[::2], additionalProperties=False), every=20)
        self.assertEqual(missed(report), [])

    def test_a_tagged_union_of_100_records(self):
        branches = [record({"tag": {"const": i}, **fields(4, i)}, ["tag"]) for i in range(100)]
        self.assertEqual(missed(self.check({"oneOf": branches}, every=20)), [])

    def test_a_syntax_tree_with_150_kinds_of_node(self):
        def node(i, children):
            return record({"tag": {"const": i}, **children}, ["tag", *children])

        pairs = [node(i, {"left": {"$ref": "#"}, "right": {"$ref": "#"}}) for i in range(149)]
        report = self.check({"oneOf": pairs + [node(149, {})]}, every=50)
        self.assertEqual((report.smallest, missed(report)), ('{"tag":149}', []))

    def test_200_types_that_refer_to_each_other(self):
        def links(i):
            return {f"to{step}": {"$ref": f"#/$defs/{(i + step) % 200}"} for step in (1, 7, 50)}

        types = {str(i): record({**fields(8), **links(i)}, ["f~/0"]) for i in range(200)}
        report = self.check({"$ref": "#/$defs/0", "$defs": types}, every=20)
        self.assertEqual(missed(report), [])

    def test_an_enum_of_5000_values(self):
        report = self.check({"enum": [f"v{i}" for i in range(5000)]}, every=100)
        self.assertEqual(len(report.valid), 5000)

    def test_the_largest_documents(self):
        limits = {"maxLength": 99_998, "maxItems": 99_998, "maxProperties": 99_998}
        self.assertEqual(len(self.check(limits).invalid), 3)

    def test_the_deepest_document(self):
        def link(i):
            return {"type": "array", "minItems": 1, "items": {"$ref": f"#/$defs/{i + 1}"}}

        types = {**{str(i): link(i) for i in range(100)}, "100": {"type": "null"}}
        report = self.check({"$ref": "#/$defs/0", "$defs": types}, every=20)
        self.assertEqual(report.smallest, "[" * 100 + "null" + "]" * 100)


DRAFTS = [f"http://json-schema.org/draft-0{n}/schema#" for n in (3, 4, 6, 7)] + [
    f"https://json-schema.org/draft/{date}/schema" for date in ("2019-09", "2020-12")
]

# Each of these uses a keyword that some draft has and another hasn't, or reads in its own way.
DISPUTED = [
    {"const": 3},
    {"multipleOf": 5, "minimum": 1},
    {"divisibleBy": 5, "minimum": 1},
    {"extends": {"minimum": 10}, "minimum": 1},
    {"disallow": "null"},
    {"minProperties": 1},
    {"anyOf": [{"type": "integer"}]},
    {"prefixItems": [{"type": "integer"}], "items": {"type": "string"}},
    {"$ref": "#/definitions/whole", "maximum": 3},
    *(
        {
            keyword: "http://example.com/inner",
            "definitions": {"whole": {"type": "string"}},
            "items": {"$ref": "#/definitions/whole"},
        }
        for keyword in ("id", "$id")
    ),
]


@unittest.skipUnless(Draft202012Validator, "it compares with jsonschema")
class Dialects(unittest.TestCase):
    def test_a_schema_is_refused_or_read_as_its_own_draft_reads_it(self):
        shared = {"definitions": {"whole": {"type": "integer"}}}
        for draft, inner in itertools.product(DRAFTS, FIELDS + DISPUTED):
            schema = {"$schema": draft, "properties": {"a": inner}, **shared}
            validator = validator_for(schema)(load(json.dumps(schema)))
            for text, root in [(schema, "#"), ({"part": schema, **shared}, "#/part")]:
                with self.subTest(draft=draft, inner=inner, root=root):
                    try:
                        report = Schema(json.dumps(text), root).examples()
                    except SchemaError:
                        self.assertIn(draft, DRAFTS if "$id" in inner else DRAFTS[:-1])
                        continue
                    for document in [report.smallest] + [each.document for each in report.valid]:
                        self.assertTrue(validator.is_valid(load(document)), document)
                    for example in report.invalid:
                        self.assertFalse(validator.is_valid(load(example.document)), example)


def unknown_member(source):
    """Returns the member for which a root is refused as not a schema, if it is."""
    try:
        Schema(json.dumps(source))
    except SchemaError as error:
        if isinstance(error.problem, Problem.not_a_schema):
            return error.problem._0
    return None


class Roots(unittest.TestCase):
    @unittest.skipUnless(Draft202012Validator, "it compares with jsonschema")
    def test_each_name_in_a_metaschema_is_known_and_restricts_if_a_validator_applies_it(self):
        defined = {name for uri in REGISTRY for name in REGISTRY.contents(uri)["properties"]}
        validators = [validator_for({"$schema": draft}) for draft in DRAFTS]
        applied = {name for validator in validators for name in validator.VALIDATORS}
        # jsonschema applies these four as part of `if` and `contains`, and `format` only if asked.
        restricting = (applied | {"then", "else", "minContains", "maxContains"}) - {"format"}
        self.assertLess(restricting, defined)
        for name in sorted(defined):
            with self.subTest(name=name):
                self.assertIsNone(unknown_member({name: {}}))
                expected = None if name in restricting else "note"
                self.assertEqual(unknown_member({name: {}, "note": 1}), expected)

    def test_a_root_with_200000_members(self):
        wide = {f"x-{i}": i for i in range(200_000)}
        self.assertEqual(unknown_member({**wide, "note": 1}), "note")
        self.assertIsNone(unknown_member({**wide, "note": 1, "type": "null"}))
