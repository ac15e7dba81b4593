#!/usr/bin/env python3
"""Runs programs that show a name in an f-string, and compares them with the same without one.

`«x»` is `f"{x}"` in one version, and `format(x)` in the other. W is a glossary word, S is the same in
syllabics, and P is its Python spelling.
"""

import itertools
import os
import random
import re

from running import convert, error_kind, must_convert, place_of_dollar, printed_by, use_glossary

WORDS = {"abs": ("xabs", "ᐊ"), "fabs": ("xfâbs", "ᐊᐊ"), "count": ("akihtâson", "ᐊᑭᐦᑖᓱᐣ")}

# The ways for a word to mean something before the program gives it a value.
ORIGINS = [
    ("abs", ""),
    ("fabs", "from math import *\n"),
    ("fabs", "from math import P\n"),
    ("fabs", "from math import W\n"),
]

# Code that runs where it stands, and uses the word in that way.
EARLY_USES = [
    "print(list(map(W, [-1])))",
    "for n in [-1, -2]:\n    print(max([n], key=W))",
    "print([n for n in map(W, [-1])])",
    "def early(f=W):\n    return f(-1)\nprint(early())",
    "class Early:\n    n: W",
    "class Early:\n    class Inner:\n        print(list(map(W, [-1])))",
]

# The ways to give it a value after that.
LATER_VALUES = [
    "W = 5\nprint(«W»)",
    "W = P(-5)\nprint(«W»)",
    "W = max([-5], key=W) if True else 0\nprint(«W»)",
    "print([(W := n) for n in [5]], «W»)",
    "def give():\n    global W\n    W = 5\ngive()\nprint(«W», W)",
    "class K:\n    W = max([-5], key=W)\n    print(W)\nprint(«K.W»)",
    "import typing\nclass K(typing.NamedTuple):\n    W: W\n    n: W\nprint(«K(5, 6).W»)",
]

# After an import of P, these may count as updates of it, which leave the word no value of its own to show.
UPDATES = [
    "for n in [1, 2]:\n    if n > 1:\n        print(«W», W)\n    W = n",
    "for W in map(W, [-5]):\n    print(«W»)",
    "W = max([-5], key=W)\nprint(«W»)",
]

# Calls of the word after a dot, and whether the owner is plainly a string, a collection or an import.
METHOD_CALLS = [
    ("n = 'banana'.W('a')", True),
    ("xs = [1, 1]\nn = xs.W(1)", True),
    ("import itertools\nn = next(itertools.W(4))", True),
    ("def ones(xs):\n    return xs.W(1)\nn = ones([1, 1])", False),
    ("n = 'a b a'.split().W('a')", False),
    ("class Bag:\n    def W(self):\n        return 7\nn = Bag().W() + Bag().P()", False),
    ("class Bag(list):\n    def ones(self):\n        return self.W(1) + super().W(1)\nn = Bag([1]).ones()", False),
]
VARIABLES = [
    "W = n\nprint(«W»)",
    "def show():\n    W = n\n    W += 1\n    print(«W», W)\nshow()",
    "def show(W):\n    print(«W»)\nshow(W=n)",
    "print([«W» for W in [n]])",
    "class K:\n    def __init__(self, W):\n        self.W = «W»\nprint(K(W=n).W)",
]
MEMBERS = [
    "class K:\n    W = n\nprint(«K.W»)",
    "class K:\n    def __init__(self, W):\n        self.W = W\nprint(«K(n).W»)",
]

# Without the f-string, each of these has one name. It's refused at the dollar sign. O is S or P.
DOG = "class Dog:\n    def __init__(self):\n        self.$O = 1\n"
ONE_NAME = [
    "W = 1\n$S = 2\nS = 3\nprint(«W»)",
    "$S = 1\nW = 2\nprint(«W», S)",
    "W = 1\nprint(S)\n$S = 2\nprint(«W»)",
    "W = 1\n$S = 2\nprint(«S», «W»)",
    "W = 1\nfor $S in [2]:\n    print(«W»)",
    "W = 1\nimport math as $S\nprint(«W.pi»)",
    "def f($S):\n    W = 2\n    return «W», S\nprint(f(1))",
    "W = 1\ndef f():\n    global S\n    $S = 2\nf()\nprint(«W»)",
    "W = 1\ndef f():\n    global P\n    if P:\n        $P = 2\nf()\nprint(«W»)",
    "W = 1\ndef f($S):\n    return «W»\nprint(f(2))",
    "def f(S):\n    return «S»\n$S = 1\nW = 2\nprint(«W», S)",
    "class K:\n    W = 1\n    $S = 2\nprint(«K.W»)",
    "class K:\n    W = 1\nK.$O = 2\nprint(«K.W»)",
    "class K:\n    $O = 1\nclass L(K):\n    W = 2\nprint(«L.W», L.O)",
    "class K:\n    $O = 1\nclass L:\n    W = 2\nclass M(K, L): pass\nprint(«M().W»)",
    DOG + "d = Dog()\nd.W = 2\nprint(«d.W», d.O)",
    DOG + "W = 2\nd = Dog()\nd.W = W\nprint(«W», d.O)",
    DOG + "def get(d):\n    return d.O\nd = Dog()\nd.W = 2\nprint(«d.W», get(d))",
    DOG + "class Cat: pass\nd = Cat()\nd = Dog()\nd.W = 2\nprint(«d.W», d.O)",
    DOG + "class Pup(Dog):\n    def f(self):\n        self.W = 2\n        return «self.W», self.O\nprint(Pup().f())",
]

# Each of these has two names either way.
TWO_NAMES = [
    "P = 1\nW = 2\nprint(«W», P)",
    "W = 1\ndef f(O):\n    return O\nprint(«W», f(2), [O for O in [3]])",
    "O = 1\ndef f():\n    W = 2\n    return «W»\nprint(f(), O)",
    "class K:\n    O = 1\nW = 2\nprint(«W», K.O)",
    "class K:\n    def __init__(self):\n        self.P, self.W = 1, 2\nk = K()\nk.W = 3\nprint(«k.W», k.P)",
    "class K: pass\nclass L(K):\n    O = 1\nclass M(K):\n    W = 2\nprint(L.O, «M.W»)",
    "class K: pass\nclass L(K):\n    W = 2\nk = K()\nk.O = 1\nprint(k.O, «L.W»)",
    "class K:\n    O = 1\nclass L:\n    W = 2\nx = K()\nprint(x.O)\nx = L()\nprint(«x.W»)",
    "class K:\n    O = 1\nclass L: pass\nx = K()\ndef f():\n    x = L()\n    x.W = 2\n    return «x.W»\nprint(f(), x.O)",
]

# Programs are drawn from the first line of a set, and some of the others. E is any spelling.
STEPS = [
    [
        "E = 1", "E = 2", "E += 3", "E = E + 4", "print(E)", "print(«E»)", "for E in [5]:\n    print(«E»)",
        "if E < 6:\n    E = 6", "print([«E» for E in [7]])", "def f(E):\n    return «E», E\nprint(f(E=8))",
        "def f():\n    global E\n    E = 9\nf()", "class K:\n    E = 10\n    print(«E»)",
    ],
    [
        "class K:\n    E = 1\n    def get(self):\n        return self.E\nk = K()",
        "k.E = 2", "K.E = 3", "k.E += 4", "print(«k.E»)", "print(k.E, k.get())", "E = 5\nprint(«E»)",
        "class L(K):\n    def __init__(self):\n        self.E = 6\nprint(«L().E», L().get())",
        "class M:\n    E = 7\nprint(«M.E»)",
    ],
]


def spelled(program, python_word):
    spellings = dict(zip("PWS", (python_word, *WORDS[python_word])))
    return re.sub(r"\b[PWS]\b", lambda match: spellings[match[0]], program)


def without_strings(program):
    return re.sub("«(.*?)»", r"format(\1)", program)


def refusal_of(program):
    """Why the version with f-strings is refused. If it isn't, it has to print what the other does."""
    expected = printed_by(must_convert(without_strings(program)))
    shown, refusal = convert(re.sub("«(.*?)»", r'f"{\1}"', program))
    assert refusal or printed_by(shown) == expected, f"{program}\n\n{shown}\n\n{printed_by(shown)}"
    return refusal


def check_accepted(program):
    refusal = refusal_of(program)
    assert not refusal, f"{program}\n\n{refusal}"


def check_unknown_in_string(program):
    assert "strings are never translated" in (refusal_of(program) or ""), program


use_glossary(*(f"{cree} = {python}" for python, entries in WORDS.items() for cree in entries))
for (python_word, origin), value in itertools.product(ORIGINS, LATER_VALUES + UPDATES):
    may_be_update = "import P" in origin and value in UPDATES
    for use in EARLY_USES:
        program = spelled(f"{origin}{use}\n{value}", python_word)
        if may_be_update and refusal_of(program):
            check_unknown_in_string(program)
        else:
            check_accepted(program)

    # Between the braces, the word can't be made Python's.
    check_unknown_in_string(spelled(f"{origin}print(«list(map(W, [-1]))»)\n{value}", python_word))

# A member that stayed in Cree would take with it any call whose owner isn't plain.
for (call, is_plain), value in itertools.product(METHOD_CALLS, VARIABLES + MEMBERS):
    check = check_accepted if is_plain or value in VARIABLES else check_unknown_in_string
    check(spelled(f"{call}\n{value}", "count"))

for python_word, other in itertools.product(["count", "abs"], "SP"):
    for marked in (spelled(program.replace("O", other), python_word) for program in ONE_NAME):
        refusal = refusal_of(marked.replace("$", "")) or ""
        both = re.search(r"\$(\w+)", marked)[1], WORDS[python_word][0]
        assert refusal.startswith(place_of_dollar(marked) + "`%s` and `%s` " % both), f"{marked}\n\n{refusal}"
    for program in TWO_NAMES:
        check_accepted(spelled(program.replace("O", other), python_word))

chooser = random.Random(1)
refused = []
while len(refused) < int(os.environ.get("ROUNDS", 120)):
    first, *rest = chooser.choice(STEPS)
    letters = chooser.choice(["WWWS", "WWWP", "WWSP"])
    program = re.sub("E", lambda _: chooser.choice(letters), "\n".join([first, *chooser.sample(rest, 3)]))

    # README.md's Limits have what a built-in name means between the braces, in Python's spelling.
    program = spelled(program, chooser.choice(["count", "abs"])).replace("«abs»", "«xabs»")
    plain, _ = convert(without_strings(program))
    if "«" in program and plain and "Error" not in printed_by(plain, error_kind):
        refused.append(bool(refusal_of(program)))
assert 0 < sum(refused) < len(refused) * 0.8, f"{sum(refused)} of {len(refused)} were refused"
