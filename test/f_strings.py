#!/usr/bin/env python3
"""Runs programs that show a name in an f-string, and compares them with the same without one.

`«x»` is `f"{x}"` in one version, and `format(x)` in the other. W is a glossary word, and P is its
Python spelling.
"""

import itertools
import re

from running import convert, printed_by, use_glossary

WORDS = {"abs": "xabs", "fabs": "xfâbs", "count": "akihtâson"}

# The ways for a word to mean something before the program gives it a value.
ORIGINS = [
    ("abs", ""),
    ("fabs", "from math import *\n"),
    ("fabs", "from math import P\n"),
    ("fabs", "from math import W\n"),
]

# Code that runs where it stands, and uses the word in that way.
EARLY_USES = [
    "print(list(map(W, [-1])))",
    "for n in [-1, -2]:\n    print(max([n], key=W))",
    "print([n for n in map(W, [-1])])",
    "def early(f=W):\n    return f(-1)\nprint(early())",
    "class Early:\n    n: W",
    "class Early:\n    class Inner:\n        print(list(map(W, [-1])))",
]

# The ways to give it a value after that.
LATER_VALUES = [
    "W = 5\nprint(«W»)",
    "W = P(-5)\nprint(«W»)",
    "W = max([-5], key=W) if True else 0\nprint(«W»)",
    "print([(W := n) for n in [5]], «W»)",
    "def give():\n    global W\n    W = 5\ngive()\nprint(«W», W)",
    "class K:\n    W = max([-5], key=W)\n    print(W)\nprint(«K.W»)",
    "import typing\nclass K(typing.NamedTuple):\n    W: W\n    n: W\nprint(«K(5, 6).W»)",
]

# After an import of P, these may count as updates of it, which leave the word no value of its own to show.
UPDATES = [
    "for n in [1, 2]:\n    if n > 1:\n        print(«W», W)\n    W = n",
    "for W in map(W, [-5]):\n    print(«W»)",
    "W = max([-5], key=W)\nprint(«W»)",
]

# Calls of the word after a dot, and whether the owner is plainly a string, a collection or an import.
METHOD_CALLS = [
    ("n = 'banana'.W('a')", True),
    ("xs = [1, 1]\nn = xs.W(1)", True),
    ("import itertools\nn = next(itertools.W(4))", True),
    ("def ones(xs):\n    return xs.W(1)\nn = ones([1, 1])", False),
    ("n = 'a b a'.split().W('a')", False),
    ("class Bag:\n    def W(self):\n        return 7\nn = Bag().W() + Bag().P()", False),
    ("class Bag(list):\n    def ones(self):\n        return self.W(1) + super().W(1)\nn = Bag([1]).ones()", False),
]
VARIABLES = [
    "W = n\nprint(«W»)",
    "def show():\n    W = n\n    W += 1\n    print(«W», W)\nshow()",
    "def show(W):\n    print(«W»)\nshow(W=n)",
    "print([«W» for W in [n]])",
    "class K:\n    def __init__(self, W):\n        self.W = «W»\nprint(K(W=n).W)",
]
MEMBERS = [
    "class K:\n    W = n\nprint(«K.W»)",
    "class K:\n    def __init__(self, W):\n        self.W = W\nprint(«K(n).W»)",
]


def spelled(program, python_word):
    spellings = {"P": python_word, "W": WORDS[python_word]}
    return re.sub(r"\b[PW]\b", lambda match: spellings[match[0]], program)


def refusal_of(program):
    """Why the version with f-strings is refused. If it isn't, it has to print what the other does."""
    plain, refusal = convert(re.sub("«(.*?)»", r"format(\1)", program))
    assert plain and "Error" not in printed_by(plain), f"{program}\n\n{refusal or printed_by(plain)}"
    shown, refusal = convert(re.sub("«(.*?)»", r'f"{\1}"', program))
    assert refusal or printed_by(shown) == printed_by(plain), f"{program}\n\n{shown}\n\n{printed_by(shown)}"
    return refusal


def check_accepted(program):
    refusal = refusal_of(program)
    assert not refusal, f"{program}\n\n{refusal}"


def check_unknown_in_string(program):
    assert "strings are never translated" in (refusal_of(program) or ""), program


use_glossary(*(f"{cree} = {python}" for python, cree in WORDS.items()))
for (python_word, origin), value in itertools.product(ORIGINS, LATER_VALUES + UPDATES):
    may_be_update = "import P" in origin and value in UPDATES
    for use in EARLY_USES:
        program = spelled(f"{origin}{use}\n{value}", python_word)
        if may_be_update and refusal_of(program):
            check_unknown_in_string(program)
        else:
            check_accepted(program)

    # Between the braces, the word can't be made Python's.
    check_unknown_in_string(spelled(f"{origin}print(«list(map(W, [-1]))»)\n{value}", python_word))

# A member that stayed in Cree would take with it any call whose owner isn't plain.
for (call, is_plain), value in itertools.product(METHOD_CALLS, VARIABLES + MEMBERS):
    check = check_accepted if is_plain or value in VARIABLES else check_unknown_in_string
    check(spelled(f"{call}\n{value}", "count"))
