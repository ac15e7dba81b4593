#!/usr/bin/env python3
"""Runs programs in which a student's member or parameter is respelled.

Each reason to respell one is tried with each way to reach a module's of that name, and with each
way to pass the student's a value. E is either spelling. Where the text doesn't show whose a renamed
name is, the program has to be refused at that word, which is marked with a dollar sign.
"""

import itertools
import pathlib
import sys

from running import must_convert, must_refuse, place_of_dollar, printed_by, use_glossary

HELPER = "max = 7\nclass Thing:\n    max = 7\ndef show(max):\n    return max\n"
HELPER += "class Base:\n    def run(self):\n        return self.max()\n"

# Each of these prints 1. The student's name gets a number, or stays in Cree.
TO_PYTHON = [
    "class K:\n    max, mihcêt = 3, 2\nprint(K.max - K.mihcêt)",
    "class K:\n    def __init__(self, max):\n        self.max = mihcêt(max, 0)\nprint(K(max=1).max)",
    "class K:\n    mihcêt = 1\nprint(f'{K.mihcêt}')",
    "class K:\n    mihcêt = max(0, 1)\nprint(K.mihcêt)",
    "class K:\n    def mihcêt(n):\n        return n\n    one = max(0, 1)\nprint(K.mihcêt(K.one))",
    "def show(max):\n    return mihcêt(max, 0)\nprint(show(max=1))",
    "def show(mihcêt):\n    return f'{mihcêt}'\nprint(show(mihcêt=1))",
]
TO_CREE = [
    "class K:\n    mihcêt = 1\nprint(K.mihcêt)",
    "def show(mihcêt):\n    return mihcêt\nprint(show(mihcêt=1))",
]

# Each of these prints 7.
OUTSIDE = [
    "import helper\nprint(helper.E)",
    "import helper as h\nprint(h.Thing.E)",
    "from helper import Thing\nprint(Thing.E)",
    "def run():\n    import helper\n    print(helper.E)\nrun()",
    "import helper\nprint(helper.show(E=7))",
]

# The ways for a member N to get a number, with the command that gives it one.
RENAMED = [
    ("to-python", "max", "class K:\n    max, mihcêt = 3, 2"),
    ("to-python", "max", "class K:\n    def __init__(self):\n        self.max, self.mihcêt = 3, 2"),
    ("to-python", "max", "class K:\n    max = 1\ndef f(max):\n    return mihcêt(max, 0)\nf(max=1)"),
    ("to-cree", "mihcêt", "class K:\n    mihcêt = 1"),
]

# In these, N may belong to something from outside the program.
UNTOLD = [
    "def get(x):\n    return x.$N",
    "def put(x):\n    x.$N = 1",
    "from helper import Thing\nx = Thing()\nx.$N",
    "from helper import *\nThing.$N",
    "x = K()\nx = open('helper.py')\nx.$N",
    "[K()][0].$N",
    "from helper import Thing\nclass Mine(Thing):\n    def get(self):\n        return self.$N",
    "from helper import Base\nclass Mine(Base):\n    def $N(self): pass",
    "from helper import Base\nclass Base(Base):\n    def $N(self): pass",
    "from helper import *\nclass Base(Base):\n    async def $N(self): pass",
    "import helper\nclass Base: pass\nclass Mine(helper.Base):\n    $N = lambda self: 1",
    "class Mine(list[int]):\n    def $N(self): pass",
    "class Middle(dict): pass\nclass Mine(Middle):\n    def $N(self): pass",
    "class Part:\n    def $N(self): pass\nclass Mine(Part, dict): pass",
]

# In these it's the student's, and each prints 1.
TOLD = [
    "class Mine(object):\n    def N(self):\n        return 1\nprint(Mine().N())",
    "class Top: pass\nclass Mine(Top):\n    def N(self):\n        return 1\nx = Mine()\nprint(x.N())",
    "class Top:\n    def get(self):\n        return self.N\nclass Mine(Top):\n    N = 1\nprint(Mine().get())",
    "class Mine(dict):\n    N = 1\nprint(Mine.N)",
    "class Mine:\n    N = 1\nmatch Mine():\n    case Mine(N=x):\n        print(x)",
]

# A function's parameter and its body, and whether the parameter is respelled. Each returns 1 for 1.
FUNCTIONS = [
    ("max", "max", False),
    ("mihcêt", "mihcêt", False),
    ("max", "mihcêt(max, 0)", True),
    ("mihcêt", "max(mihcêt, 0)", True),
    ("mihcêt", "f'{mihcêt}'", True),
]

# The ways to call it, and whether the command can follow them to respell the label too.
CALLS = [
    ("show(E=1)", True),
    ("other = show\nother(E=1)", True),
    ("def call(f):\n    return f(E=1)\ncall(show)", True),
    ("[show][0](E=1)", False),
    ("(show or print)(E=1)", False),
    ("def get():\n    return show\nget()(E=1)", False),
    ("from functools import partial\npartial(show, E=1)()", False),
    ("import asyncio\nasyncio.run(asyncio.to_thread(show, E=1))", False),
]


def check_prints(source, expected):
    python = must_convert(source)
    printed = printed_by(python)
    assert printed == expected, f"{source}\n\n{python}\n\n{printed}"


def check_refused(command, marked):
    refusal = must_refuse(marked.replace("$", ""), command)
    assert refusal.startswith(place_of_dollar(marked)) and "needs another name" in refusal, f"{marked}\n\n{refusal}"


use_glossary("mihcêt = max")
pathlib.Path("helper.py").write_text(HELPER)
sys.path.append(".")
for own, outside, spelling in itertools.product(TO_PYTHON, OUTSIDE, ["max", "mihcêt"]):
    check_prints(f"{own}\n{outside.replace('E', spelling)}", "1\n7\n")

# A module's member that's spelled like a glossary word can neither be renamed nor be left in Cree.
for own, outside in itertools.product(TO_CREE, OUTSIDE):
    source = f"{own}\n{outside.replace('E', 'mihcêt')}"
    refusal = must_refuse(source, "to-cree")
    assert "it comes from outside the program" in refusal, f"{source}\n\n{refusal}"

for command, name, own in RENAMED:
    for rest in UNTOLD:
        check_refused(command, f"{own}\n{rest.replace('N', name)}")
    for rest in TOLD:
        source = f"{own}\n{rest.replace('N', name)}"
        check_prints(source if command == "to-python" else must_convert(source, command), "1\n")

for (parameter, body, is_respelled), (call, is_followed) in itertools.product(FUNCTIONS, CALLS):
    *start, last = call.replace("E", parameter).split("\n")
    source = "\n".join([f"def show({parameter}):\n    return {body}", *start, f"print({last})"])
    if is_followed or not is_respelled:
        check_prints(source, "1\n")
    else:
        refusal = must_refuse(source)
        assert f"error: `{parameter}` would have nothing to refer to" in refusal, f"{source}\n\n{refusal}"

# It's no better that the label would still find a parameter, or a field.
for call in (call for call, is_followed in CALLS if not is_followed):
    for start in "def show(max, mihcêt=2): 0", "class show:\n    max: int\n    mihcêt: int = 2":
        check_refused("to-python", f"{start}\n{call.replace('E', '$max')}")
