#!/usr/bin/env python3
"""Runs programs in which a student's member or parameter is respelled.

Each reason to respell one is tried with each way to reach a module's of that name, and with each
way to pass the student's a value. E is either spelling.
"""

import itertools
import os
import pathlib
import subprocess
import sys

HELPER = "max = 7\nclass Thing:\n    max = 7\ndef show(max):\n    return max\n"

# Each of these prints 1. The student's name gets a number, or stays in Cree.
TO_PYTHON = [
    "class K:\n    max, mihcêt = 3, 2\nprint(K.max - K.mihcêt)",
    "class K:\n    def __init__(self, max):\n        self.max = mihcêt(max, 0)\nprint(K(max=1).max)",
    "class K:\n    mihcêt = 1\nprint(f'{K.mihcêt}')",
    "class K:\n    mihcêt = max(0, 1)\nprint(K.mihcêt)",
    "class K:\n    def mihcêt(n):\n        return n\n    one = max(0, 1)\nprint(K.mihcêt(K.one))",
    "def show(max):\n    return mihcêt(max, 0)\nprint(show(max=1))",
    "def show(mihcêt):\n    return f'{mihcêt}'\nprint(show(mihcêt=1))",
]
TO_CREE = [
    "class K:\n    mihcêt = 1\nprint(K.mihcêt)",
    "def show(mihcêt):\n    return mihcêt\nprint(show(mihcêt=1))",
]

# Each of these prints 7.
OUTSIDE = [
    "import helper\nprint(helper.E)",
    "import helper as h\nprint(h.Thing.E)",
    "from helper import Thing\nprint(Thing.E)",
    "def run():\n    import helper\n    print(helper.E)\nrun()",
    "import helper\nprint(helper.show(E=7))",
]

# A function's parameter and its body, and whether the parameter is respelled. Each returns 1 for 1.
FUNCTIONS = [
    ("max", "max", False),
    ("mihcêt", "mihcêt", False),
    ("max", "mihcêt(max, 0)", True),
    ("mihcêt", "max(mihcêt, 0)", True),
    ("mihcêt", "f'{mihcêt}'", True),
]

# The ways to call it, and whether the command can follow them to respell the label too.
CALLS = [
    ("show(E=1)", True),
    ("other = show\nother(E=1)", True),
    ("def call(f):\n    return f(E=1)\ncall(show)", True),
    ("[show][0](E=1)", False),
    ("(show or print)(E=1)", False),
    ("def get():\n    return show\nget()(E=1)", False),
    ("from functools import partial\npartial(show, E=1)()", False),
    ("import asyncio\nasyncio.run(asyncio.to_thread(show, E=1))", False),
]


def convert(command, source):
    pathlib.Path("program").write_text(source, encoding="utf-8")
    return subprocess.run([os.environ["PROGRAM"], command, "program", "-g", "words"], capture_output=True, text=True)


def check_prints(source, expected):
    result = convert("to-python", source)
    assert result.returncode == 0, f"{source}\n{result.stderr}"
    run = subprocess.run([sys.executable, "-c", result.stdout], capture_output=True, text=True)
    assert run.stdout == expected, f"{source}\n\n{result.stdout}\n\n{run.stdout}{run.stderr}"


pathlib.Path("words").write_text("mihcêt = max\n", encoding="utf-8")
pathlib.Path("helper.py").write_text(HELPER)
for own, outside, spelling in itertools.product(TO_PYTHON, OUTSIDE, ["max", "mihcêt"]):
    check_prints(f"{own}\n{outside.replace('E', spelling)}", "1\n7\n")

# A module's member that's spelled like a glossary word can neither be renamed nor be left in Cree.
for own, outside in itertools.product(TO_CREE, OUTSIDE):
    source = f"{own}\n{outside.replace('E', 'mihcêt')}"
    result = convert("to-cree", source)
    assert result.returncode == 1 and "it comes from outside the program" in result.stderr, f"{source}\n\n{result.stdout}"

for (parameter, body, is_respelled), (call, is_followed) in itertools.product(FUNCTIONS, CALLS):
    *start, last = call.replace("E", parameter).split("\n")
    source = "\n".join([f"def show({parameter}):\n    return {body}", *start, f"print({last})"])
    if is_followed or not is_respelled:
        check_prints(source, "1\n")
    else:
        result = convert("to-python", source)
        message = f"error: `{parameter}` would have nothing to refer to"
        assert result.returncode == 1 and message in result.stderr, f"{source}\n\n{result.stdout}"
