#!/usr/bin/env python3
"""Draws nested scopes that give one word several values, and checks which of them an f-string shows.

`«x»` is `f"{x}"` in one version, and `format(x, "")` in the other. W is a glossary word, M is the same with
the other mark, S is the same in syllabics, and P is its Python spelling. E is any of the first three.
Each N is another number, and B is a scope's body.

Thousands of rounds may fail at two rare programs that the documents allow: a class inside a function, in
README.md's Limits, and an error about marks that comes before one about P's variable, in NOTES.md.
"""

import itertools
import os
import random
import re
import textwrap

from running import convert, error_kind, place_of_dollar, printed_by, use_glossary

WORDS = {"abs": ("xâbs", "xābs", "ᐊ"), "fabs": ("xfâbs", "xfābs", "ᐊᐊ"), "count": ("xcôunt", "xcōunt", "ᐊᐊᐊ")}

# What the word stands for, and a line that writes that in Python, so that a value may have to stay in Cree.
ORIGINS = [
    ("abs", "", "print(P(-1))"),
    ("abs", "", 'f"{P(-1)}"'),
    ("fabs", "from math import P", "print(P(-1))"),
    ("fabs", "from math import *", "print(P(-1))"),
    ("count", "", "print([1].P(1))"),
]
CALLS = ["E(-2)", "if False: E(-2)", "if False: (lambda x: x.E())"]
OUTER_VALUES = ["E = N", "def E(x):\n    return N", "E = lambda x: N", "class E:\n    def __init__(self, x): pass"]
VALUES = OUTER_VALUES + [
    "E = N", "E += N", "E = E + N", "for E in [N]: pass", "(E := N)", "import math as E", "from math import E",
    "for n in [0, 1]:\n    if n: print(«E»)\n    E = N", "from math import E\nprint(«E»)\nE = N",
]
SHOWS = [
    "print(«E»)", "print(«E»)", "print(«E»)", "print(«E(-3)»)", "print(E)", "print([«E» for E in [N]])",
    "print([«E» for n in [0]])", "print([n for E in [N] for n in [«E»]])", "print([E for E in [«E»]])",
    "print((lambda E: «E»)(N))", "print((lambda E=«E»: E)())", "print((lambda E: «(lambda: E)()»)(N))",
    "print(«[W for W in [N]]»)", "print(«(lambda W: W)(N)»)", "print([«[E for n in [0]]» for E in [N]])",
]
SCOPES = [
    "def f():\nB\nf()", "def f(E):\nB\nf(N)", "def f(E):\nB\nf(N)", "def f(P):\nB\nf(N)", "class K:\nB", "class K:\nB",
    "def f():\n    global E\nB\nf()", "def f():\n    nonlocal E\nB\nf()",
]


def body(chooser, depth, extras):
    lines = chooser.sample(VALUES, chooser.choice([0, 1, 1])) + chooser.sample(SHOWS, chooser.choice([0, 1, 1]))
    lines += [line for line in extras if chooser.random() < 0.15]
    if depth < 3 and chooser.random() < [1, 0.4, 0.3][depth]:
        lines.append(chooser.choice(SCOPES).replace("B", textwrap.indent(body(chooser, depth + 1, extras), "    ")))
    chooser.shuffle(lines)
    return "\n".join(lines or ["print(«E»)"])


def draw(chooser):
    python_word, origin, in_python = chooser.choice(ORIGINS)
    call = chooser.choice(CALLS + ["pass"])
    lines = [origin, call, chooser.choice(OUTER_VALUES), body(chooser, 0, [in_python]), in_python]
    letters, numbers = chooser.choice(["W", "WM", "WWWS"]), itertools.count(10)
    spellings = dict(zip("PWMS", (python_word, *WORDS[python_word])))
    program = re.sub(r"\bN\b", lambda _: str(next(numbers)), "\n".join(lines))
    program = re.sub(r"\bE\b", lambda _: chooser.choice(letters), program)
    return re.sub(r"\b[PWMS]\b", lambda match: spellings[match[0]], program), letters, call in CALLS[:2]


def shown_by(python):
    """Leaves out an object's address, and the name of a function or a class, which may stay in Cree."""
    spellings = "|".join(itertools.chain(WORDS, *WORDS.values()))
    return re.sub(rf"(?<!built-in function )\b({spellings})\b| at 0x\w+", "", printed_by(python, error_kind))


def first_translated(program, plain):
    """The place of the first `«` whose word is translated in `plain`, unless it gets its value in there."""
    for match, code in zip(re.finditer("«(.*?)»", program), re.findall(r'format\((.*?), ""\)', plain), strict=True):
        if code.isascii() and not re.search(r"for x|lambda x", match[1]):
            return place_of_dollar(program[: match.start()] + "$")
    return None


def is_accepted(program, letters, is_called):
    """Checks the version with f-strings against the other. Returns None if that one doesn't work."""
    plain, _ = convert(re.sub("«(.*?)»", r'format(\1, "")', program))
    if not plain or "Error" in shown_by(plain):
        return None

    python, refusal = convert(re.sub("«(.*?)»", r'f"{\1}"', program))
    report = f"{program}\n\n{shown_by(plain)}\n{refusal or python}\n\n{python and shown_by(python)}"
    assert refusal or shown_by(python) == shown_by(plain), report

    # A word may stay in Cree and yet mean a variable in the other script, or an import, which doesn't.
    place, has_import = first_translated(program, plain), "import x" in program
    if "S" in letters:
        return not refusal

    if place and is_called:  # A word that's never called stays in Cree for the string.
        assert f"{'' if has_import else place}strings are never translated" in (refusal or ""), report
    elif not place and not has_import:
        assert not refusal or (letters == "WM" and "Type the same marks" in refusal), report
    return not refusal


use_glossary(*(f"{cree} = {python}" for python, (roman, _, syllabic) in WORDS.items() for cree in (roman, syllabic)))
chooser = random.Random(int(os.environ.get("SEED", 1)))
accepted = []
while len(accepted) < int(os.environ.get("ROUNDS", 150)):
    program, letters, is_called = draw(chooser)
    if "«" in program and (answer := is_accepted(program, letters, is_called)) is not None:
        accepted.append(answer)
assert 0.2 < sum(accepted) / len(accepted) < 0.8, f"{sum(accepted)} of {len(accepted)} were accepted"

large = "def xâbs(): pass\nabs(1)\n" + "class K:\n    print(«xâbs»)\n    xâbs = 1\n" * 300
large += "def f():\n    print(«xâbs»)\n" * 3000 + "def f(xâbs):\n    print($«xâbs»)"
_, refusal = convert(re.sub(r"\$?«(.*?)»", r'f"{\1}"', large))
assert refusal.startswith(place_of_dollar(large) + "strings are never translated"), refusal
