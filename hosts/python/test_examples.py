"""Checks the built library's examples against someone else's validator, and on large schemas."""

import json
import random
import time
import unittest

from common import FIELDS, array, formatted, jsonschema, load, needs_jsonschema, record
from stet_boundary import Reason, Schema

# Python's `re` reads these as ECMA-262 does, on the strings that their examples have.
PATTERNS = [
    r"^[0-9a-f]{8}(-[0-9a-f]{4}){3}-[0-9a-f]{12}$",
    r"^[^@\s]+@[^@\s]+\.[a-z]{2,}$",
    r"^((25[0-5]|2[0-4]\d|1?\d?\d)\.){3}(25[0-5]|2[0-4]\d|1?\d?\d)$",
    r"^([a-z0-9]([a-z0-9-]{0,61}[a-z0-9])?\.)+[a-z]{2,63}$",
    r"^(?:[A-Za-z0-9+/]{4})*(?:[A-Za-z0-9+/]{2}==|[A-Za-z0-9+/]{3}=)?$",
    r"^(0|[1-9]\d*)(\.(0|[1-9]\d*)){2}(-[\w.]+?)?$",
    r"\d{4}-(0[1-9]|1[0-2])",
]

FORMATS = ["date-time", "date", "time", "email", "hostname", "uri", "uuid", "ipv4"]


def tokens(pointer):
    return [token.replace("~1", "/").replace("~0", "~") for token in pointer.split("/")[1:]]


def find(value, steps):
    for step in steps:
        value = value[int(step)] if isinstance(value, list) else value[step]
    return value


def is_labeled(error, schema, example):
    """Whether an error is the one that the example's label names."""
    steps = tokens(example.label.location)
    if example.label.description == "breaks the schema false":
        return error.schema is False or error.validator_value is False
    if [str(step) for step in error.absolute_path] != tokens(example.path):
        return False
    if example.label.description.startswith("breaks required"):
        is_name = error.message == f"{find(schema, steps)!r} is a required property"
        return is_name and error.schema is find(schema, steps[:-2])
    return error.validator == steps[-1] and error.schema is find(schema, steps[:-1])


def are_explained(errors, schema, example):
    """Whether each error is the labeled one, or has a branch whose errors are all explained."""

    def is_explained(error):
        branches = {}
        for inner in error.context:
            branches.setdefault(tuple(inner.relative_schema_path)[:1], []).append(inner)
        return is_labeled(error, schema, example) or any(
            are_explained(branch, schema, example) for branch in branches.values()
        )

    return bool(errors) and all(map(is_explained, errors))


def is_under_not(omission):
    return "/not/" in omission.label.location


def missed(report):
    return [omission for omission in report.not_isolated if not is_under_not(omission)]


def fields(count, start=0):
    return {f"f~/{i}": FIELDS[i % len(FIELDS)] for i in range(start, start + count)}


def random_type(rng, depth):
    kind = rng.randrange(6) if depth else 0
    if kind == 0:
        return rng.choice(FIELDS)
    inner = [random_type(rng, depth - 1) for _ in range(rng.randint(1, 3))]
    if kind == 1:
        return {rng.choice(["anyOf", "oneOf"]): inner}
    if kind == 2:
        item = rng.choice([inner[0], {"$ref": "#"}])
        return {"type": "array", "items": item, "minItems": rng.randrange(3)}
    named = dict(zip(["a", "", "b/c"], inner))
    required = [name for name in named if rng.random() < 0.5]
    return record(named, required, additionalProperties=rng.choice([True, False, {"$ref": "#"}]))


class Examples(unittest.TestCase):
    def compare(self, text, report, every):
        schema = load(text)
        validator = jsonschema.Draft202012Validator(schema)
        for document in [report.smallest] + [each.document for each in report.valid[::every]]:
            self.assertTrue(validator.is_valid(load(document)), f"{document} in {text[:2000]}")
        for example in report.invalid[::every]:
            errors = list(validator.iter_errors(load(example.document)))
            self.assertTrue(are_explained(errors, schema, example), f"{example} in {text[:2000]}")

    def check(self, source, every=1):
        text = json.dumps(source)
        report = Schema(text).examples()
        if jsonschema:
            self.compare(text, report, every)
        for omission in report.not_isolated + report.not_reached:
            reason = Reason.not_applied if is_under_not(omission) else Reason.impossible
            self.assertEqual(omission.reason, reason, omission)
        return report

    def test_random_schemas(self):
        for seed in range(300):
            self.check(record({"top": random_type(random.Random(seed), 3)}))

    def test_an_object_with_500_fields(self):
        wide = fields(500)
        report = self.check(record(wide, list(wide)[::2], additionalProperties=False), every=20)
        self.assertEqual(missed(report), [])

    def test_a_tagged_union_of_100_records(self):
        branches = [record({"tag": {"const": i}, **fields(4, i)}, ["tag"]) for i in range(100)]
        self.assertEqual(missed(self.check({"oneOf": branches}, every=20)), [])

    def test_a_syntax_tree_with_150_kinds_of_node(self):
        def node(i, children):
            return record({"tag": {"const": i}, **children}, ["tag", *children])

        pairs = [node(i, {"left": {"$ref": "#"}, "right": {"$ref": "#"}}) for i in range(149)]
        report = self.check({"oneOf": pairs + [node(149, {})]}, every=50)
        self.assertEqual((report.smallest, missed(report)), ('{"tag":149}', []))

    def test_200_types_that_refer_to_each_other(self):
        def links(i):
            return {f"to{step}": {"$ref": f"#/$defs/{(i + step) % 200}"} for step in (1, 7, 50)}

        types = {str(i): record({**fields(8), **links(i)}, ["f~/0"]) for i in range(200)}
        report = self.check({"$ref": "#/$defs/0", "$defs": types}, every=20)
        self.assertEqual(missed(report), [])

    def test_an_enum_of_5000_values(self):
        report = self.check({"enum": [f"v{i}" for i in range(5000)]}, every=100)
        self.assertEqual(len(report.valid), 5000)

    def test_the_largest_documents(self):
        limits = {"maxLength": 99_998, "maxItems": 99_998, "maxProperties": 99_998}
        self.assertEqual(len(self.check(limits).invalid), 3)

    def test_an_object_with_200_patterns(self):
        def code(i):
            return {"type": "string", "pattern": PATTERNS[i % len(PATTERNS)], "maxLength": 36 + i}

        codes = {f"f{i}": code(i) for i in range(200)}
        self.check(record(codes, list(codes)[::2]), every=3)

    def test_the_largest_pattern_and_the_longest_match(self):
        report = self.check({"type": "string", "pattern": "^[a-z]{1,10000}$"})
        self.assertEqual(json.loads(report.valid[-1].document), "a" * 10_000)
        report = self.check({"type": "string", "pattern": "^(ab|c)+$", "maxLength": 99_998})
        self.assertEqual(json.loads(report.invalid[-1].document), "ab" * 49_999 + "c")

    def test_a_pattern_beside_an_enum_of_5000_values(self):
        values = [f"v{i}" for i in range(5000)]
        report = self.check({"enum": values, "pattern": r"^v\d{1,3}$"}, every=100)
        self.assertEqual(len(report.valid), 1002)

    def test_the_deepest_document(self):
        def link(i):
            return {"type": "array", "minItems": 1, "items": {"$ref": f"#/$defs/{i + 1}"}}

        types = {**{str(i): link(i) for i in range(100)}, "100": {"type": "null"}}
        report = self.check({"$ref": "#/$defs/0", "$defs": types}, every=20)
        self.assertEqual(report.smallest, "[" * 100 + "null" + "]" * 100)

    @needs_jsonschema
    def test_a_validator_that_checks_formats_agrees_with_the_labels(self):
        stamps = {name: formatted(name) for name in FORMATS}
        text = json.dumps(record({**stamps, **fields(8)}, FORMATS))
        schema, report = load(text), Schema(text).examples()
        draft = jsonschema.Draft202012Validator
        validator = draft(schema, format_checker=draft.FORMAT_CHECKER)
        for example in report.valid:
            self.assertTrue(validator.is_valid(load(example.document)), example)
        for example in report.invalid:
            errors = list(validator.iter_errors(load(example.document)))
            self.assertTrue(are_explained(errors, schema, example), example)

    def samples_at_min_items(self, source):
        start = time.process_time()
        report = Schema(json.dumps(source)).examples()
        self.assertLess(time.process_time() - start, 5)
        nearest = next(each for each in report.valid if each.label.location == "#/minItems")
        return nearest.document.count("2000-01-01")

    def test_long_arrays_of_strings_whose_samples_fit_or_do_not(self):
        date = formatted("date")
        self.assertEqual(self.samples_at_min_items(array(5000, date)), 5000)
        self.assertEqual(self.samples_at_min_items(array(50_000, date)), 4999)
        self.assertEqual(self.samples_at_min_items(array(99_989, date)), 1)
        self.assertEqual(self.samples_at_min_items(array(50_000, {**date, "maxLength": 5})), 0)
        overlap = [record({"a": date}, ["a"]), record({"a": {"minLength": 1}}, ["a"])]
        self.assertEqual(self.samples_at_min_items(array(5000, {"oneOf": overlap})), 0)
        one_empty = {"not": {"items": {"minLength": 1}}}
        self.assertEqual(self.samples_at_min_items(array(9000, date, **one_empty)), 8999)

    def test_an_object_with_500_formats(self):
        wide = {f"f{i}": formatted(FORMATS[i % 8], maxLength=10 + i % 30) for i in range(500)}
        self.assertEqual(missed(self.check(record(wide, list(wide)), every=50)), [])

    def test_a_format_that_exponentially_many_routes_lead_to(self):
        types = {str(i): {"allOf": [{"$ref": f"#/$defs/{i + 1}"}] * 2} for i in range(45)}
        types["45"] = record({"a": formatted("date", maxLength=12)}, ["a"])
        source = array(1, {"$ref": "#/$defs/0"}, **{"$defs": types})
        self.assertEqual(self.samples_at_min_items(source), 1)

    def test_a_format_below_the_longest_chains_in_the_deepest_document(self):
        def link(i):
            following = {"$ref": f"#/$defs/{i + 1}"}
            return array(1, following) if i % 99 == 98 else following

        types = {**{str(i): link(i) for i in range(9900)}, "9900": formatted("date", maxLength=12)}
        report = Schema(json.dumps({"$ref": "#/$defs/0", "$defs": types})).examples()
        self.assertEqual(report.valid[0].document, "[" * 100 + '"2000-01-01"' + "]" * 100)
