"""Checks the built library against someone else's validator, and on large schemas."""

import itertools
import json
import random
import re
import time
import unittest
from decimal import Decimal

from stet_boundary import Problem, Reason, Schema, SchemaError

try:
    from jsonschema import Draft202012Validator
    from jsonschema.validators import validator_for
    from jsonschema_specifications import REGISTRY
except ImportError:
    Draft202012Validator = None

FIELDS = [
    {"type": "integer", "minimum": -(2**63), "maximum": 2**63 - 1},
    {"type": "string", "minLength": 1, "maxLength": 20},
    {"type": "array", "items": {"type": "boolean"}, "minItems": 1, "maxItems": 3},
    {"type": ["number", "null"], "exclusiveMinimum": 0, "maximum": 9.99, "multipleOf": 0.01},
    {"enum": ["red", "gr\u00fcn", 3, [None], {"a": False}]},
    {"anyOf": [{"type": "string", "maxLength": 2}, {"type": "integer", "not": {"const": 0}}]},
    {"type": "object", "additionalProperties": {"type": "integer"}, "maxProperties": 2},
    {"type": "array", "prefixItems": [{"const": "x"}, {"minimum": 0.5}], "items": False},
]

# Python's `re` reads these as ECMA-262 does, on the strings that their examples have.
PATTERNS = [
    r"^[0-9a-f]{8}(-[0-9a-f]{4}){3}-[0-9a-f]{12}$",
    r"^[^@\s]+@[^@\s]+\.[a-z]{2,}$",
    r"^((25[0-5]|2[0-4]\d|1?\d?\d)\.){3}(25[0-5]|2[0-4]\d|1?\d?\d)$",
    r"^([a-z0-9]([a-z0-9-]{0,61}[a-z0-9])?\.)+[a-z]{2,63}$",
    r"^(?:[A-Za-z0-9+/]{4})*(?:[A-Za-z0-9+/]{2}==|[A-Za-z0-9+/]{3}=)?$",
    r"^(0|[1-9]\d*)(\.(0|[1-9]\d*)){2}(-[\w.]+?)?$",
    r"\d{4}-(0[1-9]|1[0-2])",
]

FORMATS = ["date-time", "date", "time", "email", "hostname", "uri", "uuid", "ipv4"]


def load(text):
    return json.loads(text, parse_float=Decimal)


def tokens(pointer):
    return [token.replace("~1", "/").replace("~0", "~") for token in pointer.split("/")[1:]]


def find(value, steps):
    for step in steps:
        value = value[int(step)] if isinstance(value, list) else value[step]
    return value


def is_labeled(error, schema, example):
    """Whether an error is the one that the example's label names."""
    steps = tokens(example.label.location)
    if example.label.description == "breaks the schema false":
        return error.schema is False or error.validator_value is False
    if [str(step) for step in error.absolute_path] != tokens(example.path):
        return False
    if example.label.description.startswith("breaks required"):
        is_name = error.message == f"{find(schema, steps)!r} is a required property"
        return is_name and error.schema is find(schema, steps[:-2])
    return error.validator == steps[-1] and error.schema is find(schema, steps[:-1])


def are_explained(errors, schema, example):
    """Whether each error is the labeled one, or has a branch whose errors are all explained."""

    def is_explained(error):
        branches = {}
        for inner in error.context:
            branches.setdefault(tuple(inner.relative_schema_path)[:1], []).append(inner)
        return is_labeled(error, schema, example) or any(
            are_explained(branch, schema, example) for branch in branches.values()
        )

    return bool(errors) and all(map(is_explained, errors))


def is_under_not(omission):
    return "/not/" in omission.label.location


def missed(report):
    return [omission for omission in report.not_isolated if not is_under_not(omission)]


def record(fields, required=(), **more):
    return {"type": "object", "properties": fields, "required": list(required), **more}


def formatted(name, **more):
    return {"type": "string", "format": name, **more}


def array(count, item, **more):
    return {"type": "array", "minItems": count, "items": item, **more}


def fields(count, start=0):
    return {f"f~/{i}": FIELDS[i % len(FIELDS)] for i in range(start, start + count)}


def random_type(rng, depth):
    kind = rng.randrange(6) if depth else 0
    if kind == 0:
        return rng.choice(FIELDS)
    inner = [random_type(rng, depth - 1) for _ in range(rng.randint(1, 3))]
    if kind == 1:
        return {rng.choice(["anyOf", "oneOf"]): inner}
    if kind == 2:
        item = rng.choice([inner[0], {"$ref": "#"}])
        return {"type": "array", "items": item, "minItems": rng.randrange(3)}
    named = dict(zip(["a", "", "b/c"], inner))
    required = [name for name in named if rng.random() < 0.5]
    return record(named, required, additionalProperties=rng.choice([True, False, {"$ref": "#"}]))


class Examples(unittest.TestCase):
    def compare(self, text, report, every):
        schema = load(text)
        validator = Draft202012Validator(schema)
        for document in [report.smallest] + [each.document for each in report.valid[::every]]:
            self.assertTrue(validator.is_valid(load(document)), f"{document} in {text[:2000]}")
        for example in report.invalid[::every]:
            errors = list(validator.iter_errors(load(example.document)))
            self.assertTrue(are_explained(errors, schema, example), f"{example} in {text[:2000]}")

    def check(self, source, every=1):
        text = json.dumps(source)
        report = Schema(text).examples()
        if Draft202012Validator:
            self.compare(text, report, every)
        for omission in report.not_isolated + report.not_reached:
            reason = Reason.not_applied if is_under_not(omission) else Reason.impossible
            self.assertEqual(omission.reason, reason, omission)
        return report

    def test_random_schemas(self):
        for seed in range(300):
            self.check(record({"top": random_type(random.Random(seed), 3)}))

    def test_an_object_with_500_fields(self):
        wide = fields(500)
        report = self.check(record(wide, list(wide)[::2], additionalProperties=False), every=20)
        self.assertEqual(missed(report), [])

    def test_a_tagged_union_of_100_records(self):
        branches = [record({"tag": {"const": i}, **fields(4, i)}, ["tag"]) for i in range(100)]
        self.assertEqual(missed(self.check({"oneOf": branches}, every=20)), [])

    def test_a_syntax_tree_with_150_kinds_of_node(self):
        def node(i, children):
            return record({"tag": {"const": i}, **children}, ["tag", *children])

        pairs = [node(i, {"left": {"$ref": "#"}, "right": {"$ref": "#"}}) for i in range(149)]
        report = self.check({"oneOf": pairs + [node(149, {})]}, every=50)
        self.assertEqual((report.smallest, missed(report)), ('{"tag":149}', []))

    def test_200_types_that_refer_to_each_other(self):
        def links(i):
            return {f"to{step}": {"$ref": f"#/$defs/{(i + step) % 200}"} for step in (1, 7, 50)}

        types = {str(i): record({**fields(8), **links(i)}, ["f~/0"]) for i in range(200)}
        report = self.check({"$ref": "#/$defs/0", "$defs": types}, every=20)
        self.assertEqual(missed(report), [])

    def test_an_enum_of_5000_values(self):
        report = self.check({"enum": [f"v{i}" for i in range(5000)]}, every=100)
        self.assertEqual(len(report.valid), 5000)

    def test_the_largest_documents(self):
        limits = {"maxLength": 99_998, "maxItems": 99_998, "maxProperties": 99_998}
        self.assertEqual(len(self.check(limits).invalid), 3)

    def test_an_object_with_200_patterns(self):
        def code(i):
            return {"type": "string", "pattern": PATTERNS[i % len(PATTERNS)], "maxLength": 36 + i}

        codes = {f"f{i}": code(i) for i in range(200)}
        self.check(record(codes, list(codes)[::2]), every=3)

    def test_the_largest_pattern_and_the_longest_match(self):
        report = self.check({"type": "string", "pattern": "^[a-z]{1,10000}$"})
        self.assertEqual(json.loads(report.valid[-1].document), "a" * 10_000)
        report = self.check({"type": "string", "pattern": "^(ab|c)+$", "maxLength": 99_998})
        self.assertEqual(json.loads(report.invalid[-1].document), "ab" * 49_999 + "c")

    def test_a_pattern_beside_an_enum_of_5000_values(self):
        values = [f"v{i}" for i in range(5000)]
        report = self.check({"enum": values, "pattern": r"^v\d{1,3}$"}, every=100)
        self.assertEqual(len(report.valid), 1002)

    def test_the_deepest_document(self):
        def link(i):
            return {"type": "array", "minItems": 1, "items": {"$ref": f"#/$defs/{i + 1}"}}

        types = {**{str(i): link(i) for i in range(100)}, "100": {"type": "null"}}
        report = self.check({"$ref": "#/$defs/0", "$defs": types}, every=20)
        self.assertEqual(report.smallest, "[" * 100 + "null" + "]" * 100)

    @unittest.skipUnless(Draft202012Validator, "it compares with jsonschema")
    def test_a_validator_that_checks_formats_agrees_with_the_labels(self):
        stamps = {name: formatted(name) for name in FORMATS}
        text = json.dumps(record({**stamps, **fields(8)}, FORMATS))
        schema, report = load(text), Schema(text).examples()
        validator = Draft202012Validator(schema, format_checker=Draft202012Validator.FORMAT_CHECKER)
        for example in report.valid:
            self.assertTrue(validator.is_valid(load(example.document)), example)
        for example in report.invalid:
            errors = list(validator.iter_errors(load(example.document)))
            self.assertTrue(are_explained(errors, schema, example), example)

    def samples_at_min_items(self, source):
        start = time.process_time()
        report = Schema(json.dumps(source)).examples()
        self.assertLess(time.process_time() - start, 5)
        nearest = next(each for each in report.valid if each.label.location == "#/minItems")
        return nearest.document.count("2000-01-01")

    def test_long_arrays_of_strings_whose_samples_fit_or_do_not(self):
        date = formatted("date")
        self.assertEqual(self.samples_at_min_items(array(5000, date)), 5000)
        self.assertEqual(self.samples_at_min_items(array(50_000, date)), 4999)
        self.assertEqual(self.samples_at_min_items(array(99_989, date)), 1)
        self.assertEqual(self.samples_at_min_items(array(50_000, {**date, "maxLength": 5})), 0)
        overlap = [record({"a": date}, ["a"]), record({"a": {"minLength": 1}}, ["a"])]
        self.assertEqual(self.samples_at_min_items(array(5000, {"oneOf": overlap})), 0)
        one_empty = {"not": {"items": {"minLength": 1}}}
        self.assertEqual(self.samples_at_min_items(array(9000, date, **one_empty)), 8999)

    def test_an_object_with_500_formats(self):
        wide = {f"f{i}": formatted(FORMATS[i % 8], maxLength=10 + i % 30) for i in range(500)}
        self.assertEqual(missed(self.check(record(wide, list(wide)), every=50)), [])

    def test_a_format_that_exponentially_many_routes_lead_to(self):
        types = {str(i): {"allOf": [{"$ref": f"#/$defs/{i + 1}"}] * 2} for i in range(45)}
        types["45"] = record({"a": formatted("date", maxLength=12)}, ["a"])
        source = array(1, {"$ref": "#/$defs/0"}, **{"$defs": types})
        self.assertEqual(self.samples_at_min_items(source), 1)

    def test_a_format_below_the_longest_chains_in_the_deepest_document(self):
        def link(i):
            following = {"$ref": f"#/$defs/{i + 1}"}
            return array(1, following) if i % 99 == 98 else following

        types = {**{str(i): link(i) for i in range(9900)}, "9900": formatted("date", maxLength=12)}
        report = Schema(json.dumps({"$ref": "#/$defs/0", "$defs": types})).examples()
        self.assertEqual(report.valid[0].document, "[" * 100 + '"2000-01-01"' + "]" * 100)


def long_enum(count):
    return {"enum": [f"a{i}" for i in range(count)]}


def timed(text):
    """Returns the report's examples, and the least time that it took in three tries."""
    times = []
    for _ in range(3):
        start = time.process_time()
        report = Schema(text).examples()
        times.append(time.process_time() - start)
    return [[each.document for each in part] for part in (report.valid, report.invalid)], min(times)


class CostOfSamples(unittest.TestCase):
    def compare(self, source, factor):
        """Returns the examples with and without the formats, which mustn't take much longer."""
        text = json.dumps(source)
        plain, plain_time = timed(text.replace('"format"', '"x-format"'))
        examples, own_time = timed(text)
        self.assertLess(own_time, factor * plain_time + 0.1)
        return examples, plain

    def test_a_date_beside_items_from_a_long_enum(self):
        members = {"day": formatted("date"), "stops": array(100, long_enum(5000))}
        examples, plain = self.compare(record(members, members), 3)
        self.assertEqual([len(part) for part in examples], [5002, 7])
        dated = [[each.replace('"day":""', '"day":"2000-01-01"') for each in part] for part in plain]
        self.assertEqual(examples, dated)

    def test_a_format_in_an_unused_definition(self):
        source = array(1000, long_enum(1000), **{"$defs": {"day": formatted("date")}})
        self.assertEqual(*self.compare(source, 1.5))

    def test_a_format_on_two_long_enums(self):
        self.compare({"allOf": [long_enum(1000)] * 2, "format": "date"}, 3)

    def test_any_kind_of_long_enum_wherever_the_format_is(self):
        date = formatted("date")
        enums = {
            "strings": long_enum(1000),
            "numbers": {"enum": list(range(1000))},
            "objects": {"enum": [{"code": f"a{i}"} for i in range(300)]},
            "constants": {"anyOf": [{"const": f"a{i}"} for i in range(300)]},
        }
        places = {
            "beside the list": lambda enum: record({"a": date, "b": array(60, enum)}, "ab"),
            "left out": lambda enum: record({"a": date, "b": array(300, enum)}, "b"),
            "in each item": lambda enum: array(30, record({"a": date, "b": enum}, "ab")),
            "on the enum": lambda enum: array(30, {**enum, "format": "date"}),
            "in a branch": lambda enum: array(30, {"anyOf": [enum, date]}),
        }
        for (kind, enum), (place, holder) in itertools.product(enums.items(), places.items()):
            with self.subTest(kind=kind, place=place):
                self.compare(holder(enum), 4)


# Pieces of a pattern as ECMA-262 writes them, and as Python's `re` does with its ASCII flag.
SPACES = r"\s\xa0\u1680\u2000-\u200a\u2028\u2029\u202f\u205f\u3000\ufeff"
ATOMS = [
    *((atom, atom) for atom in r"a a b é 😀 \d \D \w \W \n \. \x61 [a-z] [^a\d] [-.] [é-😀]".split()),
    (".", r"[^\n\r\u2028\u2029]"),
    (r"\s", f"[{SPACES}]"),
    (r"\S", f"[^{SPACES}]"),
    (r"\u{1F600}", "😀"),
    (r"\uD83D\uDE00", "😀"),
    ("[^]", r"[\s\S]"),
    ("[]", r"[^\s\S]"),
]
REPEATS = ["", "", "", "*", "+", "?", "*?", "+?", "??", "{0}", "{2}", "{2,}", "{0,2}", "{1,3}?"]


def random_pattern(rng, depth):
    def joined(pairs, separator):
        return tuple(separator.join(pair[side] for pair in pairs) for side in (0, 1))

    def term():
        kind = rng.randrange(10)
        if kind < 2:
            return rng.choice([("^", r"\A"), ("$", r"\Z")])
        atom, opening, repeat = rng.choice(ATOMS), rng.choice(["(", "(?:"]), rng.choice(REPEATS)
        if kind < 5 and depth:
            atom = [f"{opening}{inner})" for inner in random_pattern(rng, depth - 1)]
        return [side + repeat for side in atom]

    options = [[term() for _ in range(rng.randrange(4))] for _ in range(rng.choice([1, 1, 2, 3]))]
    return joined([joined(terms, "") for terms in options], "|")


class Patterns(unittest.TestCase):
    def test_a_string_matches_just_if_it_does_for_python(self):
        for seed in range(3000):
            rng = random.Random(seed)
            ours, theirs = random_pattern(rng, 2)
            if seed % 3:
                ours, theirs = f"^({ours})$", rf"\A({theirs})\Z"
            schema = Schema(json.dumps({"pattern": ours}))
            report = schema.examples()
            texts = [json.loads(each.document) for each in report.valid + report.invalid]
            letters = "aaab1_.- é😀\n\r\xa0\u2028٣"
            texts += ["".join(rng.choices(letters, k=rng.randrange(6))) for _ in range(30)]
            # A longer string could keep a matcher that backtracks busy for hours.
            for text in (text for text in texts if len(text) <= 12):
                is_match = bool(re.search(theirs, text, re.ASCII))
                self.assertEqual(schema.accepts(json.dumps(text)), is_match, (ours, text))

    def test_a_string_that_makes_others_backtrack(self):
        schema, start = Schema('{"pattern": "^(a+)+$"}'), time.process_time()
        self.assertFalse(schema.accepts(json.dumps("a" * 10_000 + "!")))
        self.assertLess(time.process_time() - start, 1)
        self.assertFalse(schema.accepts(json.dumps("a" * 5_000_000 + "!")))

    def test_a_search_that_is_too_hard_gives_up(self):
        source = {"type": "string", "pattern": "^[ab]*a[ab]{30}$"}
        report = Schema(json.dumps(source)).examples()
        self.assertEqual(report.smallest, json.dumps("a" * 31))
        reasons = {each.reason for each in report.not_isolated + report.not_reached}
        self.assertEqual(reasons, {Reason.gave_up})


DRAFTS = [f"http://json-schema.org/draft-0{n}/schema#" for n in (3, 4, 6, 7)] + [
    f"https://json-schema.org/draft/{date}/schema" for date in ("2019-09", "2020-12")
]

# Each of these uses a keyword that some draft has and another hasn't, or reads in its own way.
DISPUTED = [
    {"const": 3},
    {"multipleOf": 5, "minimum": 1},
    {"divisibleBy": 5, "minimum": 1},
    {"extends": {"minimum": 10}, "minimum": 1},
    {"disallow": "null"},
    {"minProperties": 1},
    {"anyOf": [{"type": "integer"}]},
    {"prefixItems": [{"type": "integer"}], "items": {"type": "string"}},
    {"$ref": "#/definitions/whole", "maximum": 3},
    *(
        {
            keyword: "http://example.com/inner",
            "definitions": {"whole": {"type": "string"}},
            "items": {"$ref": "#/definitions/whole"},
        }
        for keyword in ("id", "$id")
    ),
]


@unittest.skipUnless(Draft202012Validator, "it compares with jsonschema")
class Dialects(unittest.TestCase):
    def test_a_schema_is_refused_or_read_as_its_own_draft_reads_it(self):
        shared = {"definitions": {"whole": {"type": "integer"}}}
        for draft, inner in itertools.product(DRAFTS, [*FIELDS, *DISPUTED, {"pattern": "^a+$"}]):
            schema = {"$schema": draft, "properties": {"a": inner}, **shared}
            validator = validator_for(schema)(load(json.dumps(schema)))
            for text, root in [(schema, "#"), ({"part": schema, **shared}, "#/part")]:
                with self.subTest(draft=draft, inner=inner, root=root):
                    try:
                        report = Schema(json.dumps(text), root).examples()
                    except SchemaError:
                        self.assertIn(draft, DRAFTS if "$id" in inner else DRAFTS[:-1])
                        continue
                    for document in [report.smallest] + [each.document for each in report.valid]:
                        self.assertTrue(validator.is_valid(load(document)), document)
                    for example in report.invalid:
                        self.assertFalse(validator.is_valid(load(example.document)), example)


def unknown_member(source):
    """Returns the member for which a root is refused as not a schema, if it is."""
    try:
        Schema(json.dumps(source))
    except SchemaError as error:
        if isinstance(error.problem, Problem.not_a_schema):
            return error.problem._0
    return None


class Roots(unittest.TestCase):
    @unittest.skipUnless(Draft202012Validator, "it compares with jsonschema")
    def test_each_name_in_a_metaschema_is_known_and_restricts_if_a_validator_applies_it(self):
        defined = {name for uri in REGISTRY for name in REGISTRY.contents(uri)["properties"]}
        validators = [validator_for({"$schema": draft}) for draft in DRAFTS]
        applied = {name for validator in validators for name in validator.VALIDATORS}
        # jsonschema applies these four as part of `if` and `contains`, and `format` only if asked.
        restricting = (applied | {"then", "else", "minContains", "maxContains"}) - {"format"}
        self.assertLess(restricting, defined)
        for name in sorted(defined):
            with self.subTest(name=name):
                self.assertIsNone(unknown_member({name: {}}))
                expected = None if name in restricting else "note"
                self.assertEqual(unknown_member({name: {}, "note": 1}), expected)

    def test_a_root_with_200000_members(self):
        wide = {f"x-{i}": i for i in range(200_000)}
        self.assertEqual(unknown_member({**wide, "note": 1}), "note")
        self.assertIsNone(unknown_member({**wide, "note": 1, "type": "null"}))
