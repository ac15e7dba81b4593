#!/usr/bin/env python3
"""Runs converted programs whose names clash, and compares what they print with a plain model's.

In the templates, A, B and C are the student's names, and a word after a dollar sign is Python's.
The model gives the student's names spellings that can't clash with anything.
"""

import os
import random
import re

from running import must_convert, printed_by, use_glossary

WORDS = {
    "len": "ᐊ", "sum": "ᐃ ᐃᐃ", "max": "xa-xb", "count": "xcount", "print": "ᐅ", "if": "xif",
    "else": "xelse", "for": "xfor", "in": "xin", "def": "xdef", "return": "xreturn", "class": "xclass",
}
TEMPLATES = [
    "A = $len('ab')\nB = $sum([A, 1])\n$print(A, B, $len('abc'), $max(A, B))",
    "$def A(B, C=2):\n    $return $sum([B, C, $len('a')])\n$print(A(1), A(B=4, C=5), $max(1, 2))",
    "$for A, B $in [(1, 2)]:\n    $print([$max(C, A) $for C $in [0, B]], $len('a') $if A $else B)",
    "A = 1\n$def B():\n    global A\n    A = $len('abc') + A\nB()\n$print(A, 'aa'.$count('a'))",
    "$class A:\n    B = 5\n    $def C(self):\n        $return $sum([self.B])\n$print(A().C(), $len('a'))",
    "$class A:\n    $def __init__(self, B):\n        self.B = B\n        self.$count = $len('a')\n"
    "C = A(B=7)\n$print(C.B, C.$count)",
    "$def A(B):\n    $def C():\n        $return $max(B, 3)\n    $return C\n$print(A(4)(), $sum([1]))",
    "A = lambda B: $len(B)\n$print((C := A('abc')), C, $sum([C]))",
]
PYTHON_NAMES = ["x", "len_1", "xif", "xelse", "xreturn", "xfor", "ᐊ", "ᐃᐃ", "xa", "xb", "xcount"]
CREE_NAMES = ["x", "len", "len_1", "sum", "max", "count", "print", "pass", "is", "as", "from", "del"]


def fill(template, names, words):
    return re.sub(r"\$(\w+)|\b[ABC]\b", lambda m: words.get(m[1], m[1]) if m[1] else names["ABC".index(m[0])], template)


use_glossary(*(f"{cree} = {python}" for python, cree in WORDS.items()))
chooser = random.Random(1)
for template in TEMPLATES:
    expected = printed_by(fill(template, ["a", "b", "c"], {}))
    for _ in range(int(os.environ.get("ROUNDS", 8))):
        python = must_convert(fill(template, chooser.sample(CREE_NAMES, 3), WORDS))
        assert printed_by(python) == expected, python

        cree = must_convert(fill(template, chooser.sample(PYTHON_NAMES, 3), {}), "to-cree")
        assert printed_by(must_convert(cree)) == expected, cree
