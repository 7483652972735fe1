"""What several of the Python suites share."""

import json
import unittest
from decimal import Decimal

try:
    import jsonschema
    from jsonschema_specifications import REGISTRY
except ImportError:
    jsonschema = REGISTRY = None

needs_jsonschema = unittest.skipUnless(jsonschema, "it compares with jsonschema")

DRAFTS = [f"http://json-schema.org/draft-0{n}/schema#" for n in (3, 4, 6, 7)] + [
    f"https://json-schema.org/draft/{date}/schema" for date in ("2019-09", "2020-12")
]

FIELDS = [
    {"type": "integer", "minimum": -(2**63), "maximum": 2**63 - 1},
    {"type": "string", "minLength": 1, "maxLength": 20},
    {"type": "array", "items": {"type": "boolean"}, "minItems": 1, "maxItems": 3},
    {"type": ["number", "null"], "exclusiveMinimum": 0, "maximum": 9.99, "multipleOf": 0.01},
    {"enum": ["red", "gr\u00fcn", 3, [None], {"a": False}]},
    {"anyOf": [{"type": "string", "maxLength": 2}, {"type": "integer", "not": {"const": 0}}]},
    {"type": "object", "additionalProperties": {"type": "integer"}, "maxProperties": 2},
    {"type": "array", "prefixItems": [{"const": "x"}, {"minimum": 0.5}], "items": False},
]


def load(text):
    return json.loads(text, parse_float=Decimal)


def record(fields, required=(), **more):
    return {"type": "object", "properties": fields, "required": list(required), **more}


def formatted(name, **more):
    return {"type": "string", "format": name, **more}


def array(count, item, **more):
    return {"type": "array", "minItems": count, "items": item, **more}
