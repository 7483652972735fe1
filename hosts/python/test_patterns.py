"""Checks patterns against Python's `re`, and on strings and searches that are hard."""

import json
import random
import re
import time
import unittest

from stet_boundary import Reason, Schema

# Pieces of a pattern as ECMA-262 writes them, and as Python's `re` does with its ASCII flag.
SPACES = r"\s\xa0\u1680\u2000-\u200a\u2028\u2029\u202f\u205f\u3000\ufeff"
ATOMS = [
    *((atom, atom) for atom in r"a a b é 😀 \d \D \w \W \n \. \x61 [a-z] [^a\d] [-.] [é-😀]".split()),
    (".", r"[^\n\r\u2028\u2029]"),
    (r"\s", f"[{SPACES}]"),
    (r"\S", f"[^{SPACES}]"),
    (r"\u{1F600}", "😀"),
    (r"\uD83D\uDE00", "😀"),
    ("[^]", r"[\s\S]"),
    ("[]", r"[^\s\S]"),
]
REPEATS = ["", "", "", "*", "+", "?", "*?", "+?", "??", "{0}", "{2}", "{2,}", "{0,2}", "{1,3}?"]


def random_pattern(rng, depth):
    def joined(pairs, separator):
        return tuple(separator.join(pair[side] for pair in pairs) for side in (0, 1))

    def term():
        kind = rng.randrange(10)
        if kind < 2:
            return rng.choice([("^", r"\A"), ("$", r"\Z")])
        atom, opening, repeat = rng.choice(ATOMS), rng.choice(["(", "(?:"]), rng.choice(REPEATS)
        if kind < 5 and depth:
            atom = [f"{opening}{inner})" for inner in random_pattern(rng, depth - 1)]
        return [side + repeat for side in atom]

    options = [[term() for _ in range(rng.randrange(4))] for _ in range(rng.choice([1, 1, 2, 3]))]
    return joined([joined(terms, "") for terms in options], "|")


class Patterns(unittest.TestCase):
    def test_a_string_matches_just_if_it_does_for_python(self):
        for seed in range(3000):
            rng = random.Random(seed)
            ours, theirs = random_pattern(rng, 2)
            if seed % 3:
                ours, theirs = f"^({ours})$", rf"\A({theirs})\Z"
            schema = Schema(json.dumps({"pattern": ours}))
            report = schema.examples()
            texts = [json.loads(each.document) for each in report.valid + report.invalid]
            letters = "aaab1_.- é😀\n\r\xa0\u2028٣"
            texts += ["".join(rng.choices(letters, k=rng.randrange(6))) for _ in range(30)]
            # A longer string could keep a matcher that backtracks busy for hours.
            for text in (text for text in texts if len(text) <= 12):
                is_match = bool(re.search(theirs, text, re.ASCII))
                self.assertEqual(schema.accepts(json.dumps(text)), is_match, (ours, text))

    def test_a_string_that_makes_others_backtrack(self):
        schema, start = Schema('{"pattern": "^(a+)+$"}'), time.process_time()
        self.assertFalse(schema.accepts(json.dumps("a" * 10_000 + "!")))
        self.assertLess(time.process_time() - start, 1)
        self.assertFalse(schema.accepts(json.dumps("a" * 5_000_000 + "!")))

    def test_a_search_that_is_too_hard_gives_up(self):
        source = {"type": "string", "pattern": "^[ab]*a[ab]{30}$"}
        report = Schema(json.dumps(source)).examples()
        self.assertEqual(report.smallest, json.dumps("a" * 31))
        reasons = {each.reason for each in report.not_isolated + report.not_reached}
        self.assertEqual(reasons, {Reason.gave_up})
