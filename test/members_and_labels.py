#!/usr/bin/env python3
"""Runs programs in which a student's member or parameter is respelled, beside a module's of that name.

Each reason to respell one is tried with each way to reach the module's. E is either spelling.
"""

import itertools
import os
import pathlib
import subprocess
import sys

HELPER = "max = 7\nclass Thing:\n    max = 7\ndef show(max):\n    return max\n"

# Each of these prints 1. The student's name gets a number, or stays in Cree.
TO_PYTHON = [
    "class K:\n    max, mihcêt = 3, 2\nprint(K.max - K.mihcêt)",
    "class K:\n    def __init__(self, max):\n        self.max = mihcêt(max, 0)\nprint(K(max=1).max)",
    "class K:\n    mihcêt = 1\nprint(f'{K.mihcêt}')",
    "class K:\n    mihcêt = max(0, 1)\nprint(K.mihcêt)",
    "class K:\n    def mihcêt(n):\n        return n\n    one = max(0, 1)\nprint(K.mihcêt(K.one))",
    "def show(max):\n    return mihcêt(max, 0)\nprint(show(max=1))",
    "def show(mihcêt):\n    return f'{mihcêt}'\nprint(show(mihcêt=1))",
]
TO_CREE = [
    "class K:\n    mihcêt = 1\nprint(K.mihcêt)",
    "def show(mihcêt):\n    return mihcêt\nprint(show(mihcêt=1))",
]

# Each of these prints 7.
OUTSIDE = [
    "import helper\nprint(helper.E)",
    "import helper as h\nprint(h.Thing.E)",
    "from helper import Thing\nprint(Thing.E)",
    "def run():\n    import helper\n    print(helper.E)\nrun()",
    "import helper\nprint(helper.show(E=7))",
]


def convert(command, source):
    pathlib.Path("program").write_text(source, encoding="utf-8")
    return subprocess.run([os.environ["PROGRAM"], command, "program", "-g", "words"], capture_output=True, text=True)


def check_prints(source, expected):
    result = convert("to-python", source)
    assert result.returncode == 0, f"{source}\n{result.stderr}"
    run = subprocess.run([sys.executable, "-c", result.stdout], capture_output=True, text=True)
    assert run.stdout == expected, f"{source}\n\n{result.stdout}\n\n{run.stdout}{run.stderr}"


pathlib.Path("words").write_text("mihcêt = max\n", encoding="utf-8")
pathlib.Path("helper.py").write_text(HELPER)
for own, outside, spelling in itertools.product(TO_PYTHON, OUTSIDE, ["max", "mihcêt"]):
    check_prints(f"{own}\n{outside.replace('E', spelling)}", "1\n7\n")

# A module's member that's spelled like a glossary word can neither be renamed nor be left in Cree.
for own, outside in itertools.product(TO_CREE, OUTSIDE):
    source = f"{own}\n{outside.replace('E', 'mihcêt')}"
    result = convert("to-cree", source)
    assert result.returncode == 1 and "it comes from outside the program" in result.stderr, f"{source}\n\n{result.stdout}"
