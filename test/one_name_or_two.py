#!/usr/bin/env python3
"""Runs converted programs that mix a word's two spellings, and compares them with a plain model.

A program is a few scenes that all use one word, so a rename in one scene reaches the others. In a
scene, P, W and E are one thing: in Python, under the glossary's word, and in either spelling. C is
the glossary's word for a second thing. The model gives the two different names, and isn't converted.
O is a built-in or imported name that's written in Python, and G is the glossary's word for it.

An f-string changes which words are translated, so some programs print through one.
"""

import itertools
import os
import random
import re
import textwrap

from running import convert, printed_by, use_glossary

WORDS = {"count": "akihtâson", "forward": "ᐱᒧᐦᑌ", "abs": "xabs", "fabs": "ᐊᐊ"}

# One of these begins the program.
TOP_SCENES = [
    "pass",
    "P = 1\nE += 1\nprint(E)",
    "def P(n):\n    return n and E(n - 1) + 1\nprint(E(3))",
    "P = 1\ndef add():\n    global E\n    E += 1\nadd()\nprint(E)",
    "def start():\n    global P\n    P = 1\nstart()\nprint(E)",
    "P = 1\ndef own():\n    C = 2\n    return P + C\nprint(own(), E)",
    "P = 1\nW = W + 1\nprint(E)",
    "P = 0\nfor n in [2, 3, 1]:\n    if n > W:\n        W = n\nprint(E)",
    "P = 1\nclass Top:\n    C = 2\n    def get(self):\n        return E\nprint(Top.C, Top().get())",
]

# Each of these is the body of a function. K and F stand for names that no other scene has.
SCENES = [
    "P = 1\nprint(E, [E + n for n in [1]], (lambda: E)())",
    "print([E for P in [1, 2]])",
    "from math import sqrt as P\nprint(E(4))",
    "from math import sqrt as C\ndef F(P):\n    return C(P)\nprint(F(4))",
    "P = 1\nC = 2\nprint(P, C)",
    "C = 1\ndef F(P):\n    return P, C\nprint(F(2))",
    "W = 1\nP += 1\nprint(E)",
    "P = 1\nW: int\nprint(E)",
    "P = 1\ndef F():\n    nonlocal W\n    W = 2\nF()\nprint(E)",
    "P = 0\nwhile W < 3:\n    W = W + 1\nprint(E)",
    "P = 1\nprint(E)\nC = 2\nprint(P, C)",
    "def F(P):\n    return E\nprint(F(E=1))",
    "def F(W):\n    return W\nprint(F(E=1))",
    "class K:\n    P = 1\n    other = E + 1\nprint(K.E, K.other)",
    "class K:\n    def __init__(self, P):\n        self.P = E\n        self.E += 1\nprint(K(E=1).E)",
    "class K:\n    def __init__(self):\n        self.P, self.C = 1, 2\nFs = K()\nprint(Fs.P, Fs.C)",
    "class K:\n    def P(self):\n        return 1\nFs = K()\nprint(Fs.E())",
    "class K:\n    W = 1\nprint(K.E)",
    "class K:\n    P, C = 1, 2\nFs = [1]\nprint(K.P, K.C, Fs.count(1), 'aa'.count('a'))",
]

# These spell each thing in one way, so an f-string is no reason to refuse them. The first keeps the
# word in Cree, for whichever of the others follow it.
KEEPING_SCENE = 'C = 2\nprint(f"{C}")'
STRING_SCENES = [
    'W = 1\nW += 1\nprint(f"{W:{W}}", [W + n for n in [1]])',
    'P = 1\nC = 2\nprint(f"{P} {C}", P, C)',
    'C = 1\ndef F(P):\n    return f"{P}", C\nprint(F(P=2))',
    'def F(W):\n    return f"{W}"\nprint(F(W=1), f"{F(W=2)}")',
    'W = 1\ndef F():\n    nonlocal W\n    W = 2\nF()\nprint(f"{W}")',
    'print([f"{W}" for W in [1, 2]], f"{[P for P in [3]]}")',
    'class K:\n    def __init__(self):\n        self.P, self.C = 1, 2\nFs = K()\nprint(f"{Fs.P}", Fs.C)',
    'class K:\n    W = 1\n    text = f"{W}"\nprint(K.text, f"{K.W}")',
]

# Where a thing has both spellings, an f-string may be refused, but only for one of these reasons.
STRING_REFUSAL = re.compile(
    r"program:(\d+):(\d+): error: (?:"
    r"(?P<string>strings are never translated|your name `\w+` has to change, since .* it's in this string)"
    r"|`(?P<word>\w+)` would have nothing to refer to)"
)

# The ways for O to come from outside, and for the student to define C.
ORIGINS = [
    ("abs", ""),
    ("fabs", "from math import O\n"),
    ("fabs", "from math import G\n"),
    ("fabs", "from math import *\n"),
    ("fabs", "from operator import abs as O\n"),
]
DEFINITIONS = [
    "def C(n):\n    return n and C(n + 1) - 1",
    "def C(n):\n    return O(n) + 10",
    "class C(int):\n    pass",
    "C = lambda n: n",
]

# Each of these takes a definition in place of D, and comes after an origin.
PLACES = [
    "D\nprint(C(-2), O(-2))",
    "def show():\n    print(C(-2), O(-2))\nD\nshow()",
    "print(G(-2))\nD\nprint(C(-2), [O(n) for n in [-2]])",
    "def run():\n    D\n    print(C(-2), O(-2))\nrun()\nprint(G(-2), O(-2))",
    "def run():\n    D\n    print(C(-2))\nrun()\nprint(G(-2), O(-2))",
    "def run():\n    global C\n    D\nrun()\nprint(C(-2), O(-2))",
    "D\nclass K:\n    def W(self):\n        return O(-2)\nprint(C(-2), K().E())",
    "class K:\n    def C(n):\n        return n\n    both = C(-2), O(-2)\nprint(K.both, K.C(-2))",
]

# The other ways to give C a value, in a program that calls G too.
VALUES = [
    "n = G(-2)\nC = n\nprint(C, O(-3))",
    "print(G(-2))\nfor C in [1, 2]:\n    print(C, O(-3))",
    "def run(C):\n    return C + O(-3)\nprint(run(1), run(C=2), G(-2))",
    "def run(C):\n    return C(O(-3))\nprint(run(str), G(-2))",
    "def run():\n    C = 1\n    C += O(-3)\n    return [C + O(n) for n in [-1]]\nprint(run(), G(-2))",
    "def run():\n    from operator import neg as C\n    return C(1), O(-3)\nprint(run(), G(-2))",
    "def run():\n    if C := 5:\n        return (lambda: C + O(-3))()\nprint(run(), G(-2))",
    "def run(C):\n    return O(C)\ndef other(C):\n    return C\nprint(run(C=-1), other(C=-2), G(-2))",
    "print([O(C) for C in [-1]], (lambda C: O(C))(-3), G(-2))",
    "class K:\n    C = 5\n    both = C, O(-3)\nprint(K.both, K.C, G(-2))",
    "class K:\n    def __init__(self, C):\n        self.C = O(C)\nprint(K(C=-1).C, G(-2))",
    "for n in [1, 2]:\n    print(O(-3))\n    C = n",
    "n = 2\nwhile O(n) < 4:\n    C = n + 1\n    n = C\nprint(n)",
    "def run(C):\n    return C + O(-3)\ndef other(P):\n    return P\nprint(run(1), other(2), G(-2))",
    "class K:\n    @staticmethod\n    def run(C):\n        return O(C)\nprint(K.run(-1), G(-2))",
]

# Each way to update P, which has its value as W. The two spellings may be swapped.
UPDATES = [
    "W = 1\nP += 1\nprint(P, W)",
    "W = 1\nP = P + 1\nprint(P, W, [P + n for n in [1]])",
    "W = 1\nfor n in [2, 3]:\n    if n > P:\n        P = n\nprint(P, W)",
    "W = 1\nwhile P < 3:\n    P, n = P + 1, 0\ndef show():\n    print(P, W)\nshow()",
    "W = 1\ndef add():\n    global P\n    P += 1\nadd()\nprint(P, W)",
    "def run():\n    W = 1\n    P += 1\n    return P, W\nprint(run())",
    "def run():\n    W = 1\n    def add():\n        nonlocal P\n        P += 1\n    add()\n    return P, W\nprint(run())",
    "class K:\n    W = 1\n    P += 1\n    both = P, W\nprint(K.both)",
]

# In these, W is a method's first parameter.
METHODS = [
    "class K:\n    n = 1\n    def get(W):\n        return P.n, (lambda: P.n)()\nprint(K().get())",
    "class K:\n    n = 1\n    def get(W):\n        W = K()\n        return P.n\nprint(K().get())",
    "class K:\n    n = 1\n    def get(W):\n        return P.n\ndef run(C):\n    return O(C)\nprint(K().get(), run(-1))",
]


def fill(scenes, spell):
    top, *others = scenes
    bodies = [textwrap.indent(re.sub(r"\b[KF]", rf"\g<0>{n}", scene), "    ") for n, scene in enumerate(others)]
    program = top + "".join(f"\ndef scene():\n{body}\nscene()" for body in bodies)
    return re.sub(r"\b[PWECOG]\b", lambda match: spell(match[0]), program)


def with_strings(scene):
    """Has one of the scene's calls of print go through an f-string."""
    call = chooser.choice(list(re.finditer(r"(?m)print\((.*)\)$", scene)) or [None])
    return scene[: call.start()] + f'print(f"{{ ({call[1]}) }}")' + scene[call.end() :] if call else scene


def check_refusal(source, message):
    refusal = STRING_REFUSAL.match(message)
    assert refusal and 'f"' in source, f"{source}\n{message}"
    rest = source.split("\n")[int(refusal[1]) - 1][int(refusal[2]) - 1 :]
    assert rest.startswith('f"') or (refusal["word"] and rest.startswith(refusal["word"])), f"{source}\n{message}"


def check(scenes, python_word, may_refuse=False):
    """Returns whether the program was converted."""
    cree = WORDS[python_word]
    choices = {"P": [python_word], "W": [cree], "E": [python_word, cree], "C": [cree], "O": [python_word], "G": [cree]}
    source = fill(scenes, lambda letter: chooser.choice(choices[letter]))
    python, refusal = convert(source)
    if refusal:
        assert may_refuse, f"{source}\n{refusal}"
        check_refusal(source, refusal)
        return False

    model = {"P": "one", "W": "one", "E": "one", "C": "two", "O": python_word, "G": python_word}
    actual, expected = printed_by(python, repr), printed_by(fill(scenes, model.get), repr)
    assert "Error" not in expected and actual == expected, f"{source}\n\n{python}\n\n{actual}"
    return True


use_glossary(*(f"{cree} = {python}" for python, cree in WORDS.items()))
chooser = random.Random(1)
for _ in range(int(os.environ.get("ROUNDS", 12))):
    for top in TOP_SCENES:
        check([top, *chooser.sample(SCENES, 3)], chooser.choice(["count", "forward"]))

for (python_word, origin), definition, place in itertools.product(ORIGINS, DEFINITIONS, PLACES):
    placed = re.sub(r"(?m)^( *)D$", lambda match: textwrap.indent(definition, match[1]), place)
    check([origin + placed], python_word)

for (python_word, origin), program in itertools.product(ORIGINS, VALUES):
    check([origin + program], python_word)

# After an import, these would be updates of it.
for program in "C = G(-2)\nprint(C, O(-3))", "print(G(-2))\nfor n in [1, 2]:\n    print(O(-3))\n    C = n":
    check([program], "abs")

# Python's name is only called between an f-string's braces. A name after `as` isn't a variable.
for (python_word, origin), program in itertools.product(ORIGINS, VALUES):
    if "as C" not in program:
        check([origin + re.sub(r"O\(([-\w]+)\)", r'float(f"{O(\1)}")', program)], python_word)

# These have one thing, even where its name is built in, or might have come from an `import *`.
for scene in UPDATES + METHODS:
    check(["from math import *\n" + scene], "fabs")
for scene, python_word in itertools.product(UPDATES, ["count", "abs"]):
    check([scene.translate(str.maketrans("PW", "WP"))], python_word)
    check([scene], python_word)

for scene, other in zip(STRING_SCENES * 3, chooser.sample(STRING_SCENES * 3, 3 * len(STRING_SCENES))):
    check(["pass", KEEPING_SCENE, scene, other], chooser.choice(["count", "forward"]))

# Each scene is tried with f-strings of its own, and then beside one that keeps the word in Cree.
converted = []
for _ in range(int(os.environ.get("ROUNDS", 12)) // 4):
    for top, *rest in [[top] for top in TOP_SCENES] + [["pass", scene] for scene in SCENES]:
        for scenes in [with_strings(top), *map(with_strings, rest)], [top, *rest, KEEPING_SCENE]:
            converted.append(check(scenes, chooser.choice(["count", "forward"]), may_refuse=True))
assert not all(converted) and sum(converted) >= len(converted) / 2, f"{sum(converted)} of {len(converted)} were converted"
