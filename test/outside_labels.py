#!/usr/bin/env python3
"""Runs each reason to respell a student's parameter beside each way for a label to reach a function.

N is the parameter, and R is a statement that has it respelled. L is the label. The student's
methods have the same names as the outside functions. A converted program has to print just what a model
does, which has Python's spelling throughout and isn't converted.
"""

import itertools
import pathlib
import re
import sys

from running import must_convert, must_refuse, place_of_dollar, printed_by, use_glossary

HELPER = """
def show(end): print("function", end)
class Base:
    def __init__(self, end=0): print("base", end)
    def show(self, end): print("base's method", end)
"""
REASONS = [("end", "iskwâyâc = end"), ("iskwâyâc", "f'{iskwâyâc}'")]
MINE = """import helper
class Mine:
    def __init__(self, N=0): R; print("mine", N)
    def show(self, N): R; print("my method", N)
    def print(self, N): R
"""
PASS_ON = "\n    def __init__(self, N): R; super().__init__(L=N)\n"

# In these, the label L is for a function from outside the program.
OUTSIDE = [
    "print(1, L='!')",
    "masinaha(1, L='!')",
    "class K:\n    def print(self, N): R; print(1, L=N)\nK().print(N='!')",
    "def f(print): pass\nprint(1, L='!')",
    "print(1, L='!')\ndef print(N): R",
    "from helper import show\nshow(L=1)",
    "from helper import *\nshow(L=1)",
    "from helper import show as tell\ntell(L=1)",
    f"class K(helper.Base):{PASS_ON}K(N=1)",
    f"from helper import *\nclass K(Base):{PASS_ON}K(N=1)",
    f"from helper import Base\nclass Base(Base):{PASS_ON}Base(N=1)",
    f"class Middle(helper.Base): pass\nclass K(Middle):{PASS_ON}K(N=1)",
    f"class Part: pass\nclass K(Part, helper.Base):{PASS_ON}K(N=1)",
    f"class Part:{PASS_ON}class K(Part, helper.Base): pass\nK(N=1)",
    f"class Middle(helper.Base):\n    def __init__(self, **keys): super().__init__(**keys)\nclass K(Middle):{PASS_ON}K(1)",
    "class K(helper.Base):\n    def show(self, N): R; super().show(L=N)\nK().show(N=1)",
    "class K(helper.Base):\n    def show(self, N): R; base = super(); base.show(L=N)\nK().show(N=1)",
    "class K(Mine, helper.Base):\n    def show(self, N): R; super(Mine, self).show(L=N)\nK().show(N=1)",
    "class K(helper.Base): pass\nk = K(L=1)\nk.show(L=2)",
    "class K(helper.Base):\n    def run(self): self.show(L=1)\nK().run()",
]

# In these it's for the student's.
OWN = [
    "def show(N): R; print(N)\nshow(L=1)",
    "from helper import *\ndef show(N): R; print(N)\nshow(L=1)",
    "def f(print): print(L=1)\nf(Mine().show)",
    f"class K(Mine):{PASS_ON}K(N=1)",
    f"class K(Mine, helper.Base):{PASS_ON}K(N=1)",
    f"class Middle(helper.Base):{PASS_ON}class K(Middle):{PASS_ON}K(N=1)",
    f"class Part:{PASS_ON}class K(Part, Mine): pass\nK(N=1)",
    f"class Left(helper.Base): pass\nclass Right(helper.Base):{PASS_ON}class K(Left, Right):{PASS_ON}K(N=1)",
    f"import dataclasses\n@dataclasses.dataclass\nclass Data:\n    N: int\nclass K(Data):{PASS_ON}print(K(N=1).N)",
    "import typing\nclass K(typing.NamedTuple):\n    N: int\nprint(*K(L=1))",
    "class K(str):\n    def __new__(cls, N): R; return N\nprint(K(L=1))",
    "class K(helper.Base):\n    def run(self): self.show = Mine().show; self.show(L=1)\nK().run()",
    "class Top(helper.Base):\n    def run(self): self.show(L=1)\nclass K(Top):\n    def show(self, N): R\nK().run()",
    "class Top(helper.Base):\n    show = Mine.show\nclass K(Top):\n    def run(self): super().show(L=1)\nK().run()",
]

# In these it could be for either, so the program is refused at the dollar sign if that matters.
UNTOLD = [
    f"class K(helper.Base, Mine):{PASS_ON}K(1)",
    f"class Part:{PASS_ON}class J(Part, Mine): pass\nclass K(Part, helper.Base): pass\nJ(1), K(2)",
    f"Top = helper.Base if helper else Mine\nclass K(Top):{PASS_ON}K(1)",
    f"def make(top):\n  class K(top):{PASS_ON}  return K\nmake(Mine)(1), make(helper.Base)(2)",
    f"class K([Mine, helper.Base][1]):{PASS_ON}K(1)",
]


def filled(program, parameter, reason, label):
    spellings = {"N": parameter, "R": reason, "L": label}
    return re.sub(r"\b[NRL]\b", lambda match: spellings[match[0]], MINE + program)


def check_runs(program, source):
    expected = printed_by(filled(program, "end", "pass", "end").replace("masinaha", "print"))
    python = must_convert(source)
    assert "Error" not in expected and printed_by(python) == expected, f"{source}\n\n{python}\n\n{printed_by(python)}"


def check_refused(marked, command="to-python"):
    refusal = must_refuse(marked.replace("$", ""), command)
    assert refusal.startswith(place_of_dollar(marked)), f"{marked}\n\n{refusal}"


use_glossary("iskwâyâc = end", "masinaha = print")
pathlib.Path("helper.py").write_text(HELPER)
sys.path.append(".")
for parameter, reason in REASONS:
    for program, label in itertools.product(OUTSIDE, ["end", "iskwâyâc"]):
        check_runs(program, filled(program, parameter, reason, label))
    for program in OWN:
        check_runs(program, filled(program, parameter, reason, parameter))
    for program in UNTOLD:
        check_refused(filled(program, parameter, reason, f"${parameter}"))
        check_runs(program, filled(program, parameter, "pass", parameter))

# Going to Cree, a parameter that's spelled like a glossary word gets a number. An outside one can't.
for program in OUTSIDE + UNTOLD:
    check_refused(filled(program, "iskwâyâc", "pass", "$iskwâyâc").replace("masinaha", "print"), "to-cree")
