"""Checks that a schema doesn't take much longer with its formats than without them."""

import itertools
import json
import time
import unittest

from common import array, formatted, record
from stet_boundary import Schema


def long_enum(count):
    return {"enum": [f"a{i}" for i in range(count)]}


def timed(text):
    """Returns the report's examples, and the least time that it took in three tries."""
    times = []
    for _ in range(3):
        start = time.process_time()
        report = Schema(text).examples()
        times.append(time.process_time() - start)
    return [[each.document for each in part] for part in (report.valid, report.invalid)], min(times)


class CostOfSamples(unittest.TestCase):
    def compare(self, source, factor):
        """Returns the examples with and without the formats, which mustn't take much longer."""
        text = json.dumps(source)
        plain, plain_time = timed(text.replace('"format"', '"x-format"'))
        examples, own_time = timed(text)
        self.assertLess(own_time, factor * plain_time + 0.1)
        return examples, plain

    def test_a_date_beside_items_from_a_long_enum(self):
        members = {"day": formatted("date"), "stops": array(100, long_enum(5000))}
        examples, plain = self.compare(record(members, members), 3)
        self.assertEqual([len(part) for part in examples], [5002, 7])
        dated = [[each.replace('"day":""', '"day":"2000-01-01"') for each in part] for part in plain]
        self.assertEqual(examples, dated)

    def test_a_format_in_an_unused_definition(self):
        source = array(1000, long_enum(1000), **{"$defs": {"day": formatted("date")}})
        self.assertEqual(*self.compare(source, 1.5))

    def test_a_format_on_two_long_enums(self):
        self.compare({"allOf": [long_enum(1000)] * 2, "format": "date"}, 3)

    def test_any_kind_of_long_enum_wherever_the_format_is(self):
        date = formatted("date")
        enums = {
            "strings": long_enum(1000),
            "numbers": {"enum": list(range(1000))},
            "objects": {"enum": [{"code": f"a{i}"} for i in range(300)]},
            "constants": {"anyOf": [{"const": f"a{i}"} for i in range(300)]},
        }
        places = {
            "beside the list": lambda enum: record({"a": date, "b": array(60, enum)}, "ab"),
            "left out": lambda enum: record({"a": date, "b": array(300, enum)}, "b"),
            "in each item": lambda enum: array(30, record({"a": date, "b": enum}, "ab")),
            "on the enum": lambda enum: array(30, {**enum, "format": "date"}),
            "in a branch": lambda enum: array(30, {"anyOf": [enum, date]}),
        }
        for (kind, enum), (place, holder) in itertools.product(enums.items(), places.items()):
            with self.subTest(kind=kind, place=place):
                self.compare(holder(enum), 4)
