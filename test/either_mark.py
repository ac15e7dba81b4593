#!/usr/bin/env python3
"""Runs converted programs whose marks are mixed, and compares them with the same in one mark.

In a scene, W is a glossary word and P is its Python spelling. The last program is very large.
"""

import os
import random
import re
import textwrap
import unicodedata

from running import convert, error_kind, printed_by, use_glossary

WORDS = {"tâpwê": "abs", "Âyîman": "count", "ahpô": "or"}
SCENES = [
    "W = 1\nW += 1\nprint(W, [W + 1 for W in [W]])",
    "W = P(-1)\nprint(W, P(-2), (lambda: W)())",
    "P = 0\nW += 2\nprint(P, W)",
    "W = 1\nW += 1\nprint(f'{W}', W)",
    "W = 1\nprint(f'{W}', f'{W:{W}}')",
    "print(f'{W(-1)}')",
    "def W(n):\n    return n and W(P(n) - 1) + 1\nprint(W(3))",
    "def f(W):\n    return f'{W}', W\nprint(f(W=1), [f][0](W=2))",
    "def f(W):\n    return W\nprint(f'{f(W=1)}')",
    "from functools import partial\ndef W(P):\n    return f'{W is W}', P\nprint(partial(W, P=1)(), W(P=2))",
    "def f():\n    global W\n    W = 5\nf()\nprint(W, f'{W}')",
    "def f(W):\n    def g():\n        nonlocal W\n        W = 2\n    g()\n    return f'{W}'\nprint(f(1))",
    "W = 1\nclass K:\n    W = W + 1\nprint(W, f'{K.W}')",
    "class K:\n    def __init__(self, W):\n        self.W = W\nk = K(W=1)\nk.W += 1\nprint(f'{k.W}')",
    "class W:\n    P = 1\nclass K(W):\n    pass\nprint(f'{W is W}', K.P, W.P, W().P)",
    "import typing\nclass K(typing.NamedTuple):\n    W: int\nmatch K(W=1):\n    case K(W=W):\n        print(f'{W}')",
    "from operator import neg as W\nprint(W(1), f'{W(2)}')",
    "print([(W := n) for n in [1]], f'{W}')",
    "W = 1\nprint('{W}'.format(W=W), '{W:3}'.format(W=2))",
    "print('{W} {W}'.format(W=1))",
    "def f(W, W):\n    return f'{W}'",
]


def mixed(word):
    marked = re.sub("\u0302", lambda _: chooser.choice("\u0302\u0304"), unicodedata.normalize("NFD", word))
    return unicodedata.normalize(chooser.choice(["NFC", "NFD"]), marked)


def outcome_of(source):
    """What the converted program prints, or else where and why it's refused."""
    python, refusal = convert(source)
    if refusal:
        return unicodedata.normalize("NFD", refusal).replace("\u0304", "\u0302")
    return re.sub(r"<.*>", "<object>", printed_by(python, error_kind))


def strings_disagree(source):
    """Whether the f-strings have the word with both marks, or one string of `format` does."""
    strings = re.findall(r"f?'.*?'", unicodedata.normalize("NFC", source))
    strings.append(" ".join(each for each in strings if each.startswith("f")))
    return any(len({word for word in re.findall(r"\w+", each) if not word.isascii()}) > 1 for each in strings)


def check(scene, word):
    template = re.sub(r"\bP\b", WORDS[word], scene)
    expected = outcome_of(template.replace("W", word))
    for _ in range(int(os.environ.get("ROUNDS", 2))):
        source = re.sub("W", lambda _: mixed(word), template)

        # In Python itself, no label can fill a field of `format` that has a combining character.
        source = re.sub(r"'[^']*'\.format", lambda match: unicodedata.normalize("NFC", match[0]), source)
        actual = outcome_of(source)
        is_split = strings_disagree(source) and "strings are never translated" not in expected
        assert "for two names" in actual if is_split else actual == expected, f"{source}\n{actual}\n{expected}"


chooser = random.Random(1)
use_glossary(*(f"{mixed(cree)} = {python}" for cree, python in WORDS.items()))
for scene in SCENES:
    for word in WORDS:
        check(scene, word)
        check(f"def scene():\n{textwrap.indent(scene, '    ')}\nscene()", word)

    # A call of the built-in elsewhere gives the word a second reason to stay in Cree.
    check(f"def scene():\n{textwrap.indent(scene, '    ')}\nscene()\nprint(P(-1))", "tâpwê")

large = "".join(f"def f{n}(W):\n    W += 1\n    return f'{{W}}'\nprint(f{n}(1))\n" for n in range(3000))
assert outcome_of(re.sub("W", lambda _: mixed("tâpwê"), large)) == "2\n" * 3000
