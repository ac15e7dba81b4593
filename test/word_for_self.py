#!/usr/bin/env python3
"""Draws classes, and compares each with the same class in the glossary's words for `self` and `cls`.

Both are refused at the same place for the same reason, or both print the same. Each E is any
spelling of one member. The words are as long as Python's, so that the columns agree.
"""

import os
import random
import re

from running import convert, error_kind, printed_by, use_glossary

SETTERS = [
    "self.E = 1",
    "self.E, self.E = 1, 2",
    "self.E = 1; self.E += 1",
    "self.E = [1]; self.n = self.E.count(1)",
    "self.E = 1; self.E = f'{self.E}'",
]
METHODS = [
    "def show(self): return f'{self.age}', self.E",
    "def show(self): return f'{self.E}'",
    "def show(self): return [f'{self.age}' for _ in [1]], (lambda: self.E)()",
    "def show(self): text = f'{self.E}'; self.E = 5; return text",
    "def show(self): self.E = 5; return f'{self.age}'",
    "def show(self): return f'{self.age}', self()",
    "def show(self): return f'{self()}', self.E",
    "def show(self): return f'{self.age}', self.give(E=6)",
    "@classmethod\n    def show(cls): return f'{cls.age}', cls().age",
    "@classmethod\n    def show(cls): cls.E, cls.E = 7, 8; return f'{cls.age}', cls.E",
]
STARTS = ["", "from math import *\n"]
MIDDLES = ["", "class A(A):\n", "class B(A):\n"]
BASES = ["", "(dict)"]
ENDS = ["", "print(a.E)", "a.E = 9\nprint(a.show())"]


def draw():
    middle = chooser.choice(MIDDLES)
    program = (
        f"{chooser.choice(STARTS)}class A{chooser.choice(BASES)}:\n    age = 3\n"
        f"    def __init__(self): {chooser.choice(SETTERS)}\n"
        "    def __call__(self): return 4\n"
        "    def give(self, name): return name\n"
        f"{middle}    {chooser.choice(METHODS)}\n"
        f"a = {'B' if 'B' in middle else 'A'}()\nprint(a.show())\n{chooser.choice(ENDS)}"
    )
    spellings = chooser.sample(["name", "wîhowin", "ᐑᐦᐅᐏᐣ"], chooser.choice([1, 2, 2]))
    return re.sub(r"\bE\b", lambda _: chooser.choice(spellings), program)


def outcome_of(source):
    python, refusal = convert(source)
    return refusal or printed_by(python, error_kind)


use_glossary("niya = self", "ᓂᔭᓂᔭ = self", "xcl = cls", "wîhowin = name", "ᐑᐦᐅᐏᐣ = name")
chooser = random.Random(1)
refused = []
for _ in range(int(os.environ.get("ROUNDS", 150))):
    plain = draw()
    source = plain.replace("self", chooser.choice(["niya", "ᓂᔭᓂᔭ"])).replace("cls", "xcl")
    actual, expected = outcome_of(source), outcome_of(plain)
    assert actual == expected, f"{source}\n\n{actual}\n{expected}"
    refused.append(expected.startswith("program:"))
assert 0 < sum(refused) < len(refused) / 2, f"{sum(refused)} of {len(refused)} were refused"
