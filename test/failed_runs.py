#!/usr/bin/env python3
"""Runs programs that fail, and explains what Python really printed. The last is very large.

In a template, « is where the caret belongs, and a word after a dollar sign may be in any spelling.
"""

import os
import pathlib
import random
import re
import subprocess
import sys

from running import output_of, use_glossary

if not (3, 11, 7) <= sys.version_info < (3, 12):
    print("skipped, since explain reads the reports of Python 3.11")
    sys.exit()

WORDS = {
    "len": ["akihta", "ᐊᑭᐦᑕ"], "print": ["masinaha", "ᒪᓯᓇᐦᐊ"], "if": ["kîspin", "ᑮᐢᐱᐣ"],
    "def": ["osîhtâ"], "return": ["pê-kîwê", "ᐯ ᑮᐍ"], "None": ["namôya kîkway"], "True": ["tâpwê"],
    "name": ["wîhowin"], "append": ["takona"], "raise": ["xraise"],
}

# Each has its message. Its carets are the traceback's steps, from the last line to the first.
FAILURES = [
    ("$print($None, «$len(3))", "TypeError: object of type 'int' has no $len()"),
    ("«$len(3)", "TypeError: object of type 'int' has no $len()"),
    ("$print($True, f'ᐊ{«len(3)}')", "TypeError: object of type 'int' has no len()"),
    ("$print($True, «1 / 0)", "ZeroDivisionError: division by zero"),
    ("$print($True, «{}['len'], $len)", "KeyError: 'len'"),
    ("$print(«int('len'), $len)", "ValueError: invalid literal for int() with base 10: 'len'"),
    ("$print(«Tapwe)", "NameError: name 'Tapwe' is not defined. Did you mean: 'tâpwê'?"),
    ("$print(«$name)", "NameError: name '$name' is not defined"),
    ("$print(«().$append(1))", "AttributeError: 'tuple' object has no attribute '$append'"),
    ("$print(«[].takôna(1))", "AttributeError: 'list' object has no attribute 'takôna'. Did you mean: 'takona'?"),
    ("$print(([]\n  .«ᐊᐊᐊ()))", "AttributeError: 'list' object has no attribute 'ᐊᐊᐊ'"),
    ("$print(«getattr(1, 'len'), $len)", "AttributeError: 'int' object has no attribute 'len'"),
    ("$print(«eval('name'), $name)", "NameError: name 'name' is not defined"),
    ("$print($True, «eval('1 +'))", "SyntaxError: invalid syntax"),
    ("import random; «random.choice(5); $len", "TypeError: object of type 'int' has no $len()"),
    ("$len; «$raise TypeError(\"'len'\\n  len()\")", "TypeError: 'len'\n  len()"),
    ("f = lambda $name, class: 0; «f(\n)", "TypeError: <lambda>() missing 2 required positional arguments: '$name' and 'class'"),
    ("f = lambda: $True and «f()\n«f()", "RecursionError: maximum recursion depth exceeded"),
    ("f = lambda: «$len(3)\n$def g():\n\t$return $True, «f()\n«g()", "TypeError: object of type 'int' has no $len()"),
]

# What may come before the failure on its line, and how many characters a reader sees in each.
FILLERS = [
    ("", 0), ("'ᐊᐊ'; ", 6), ("'a\u0302\t';\t", 6), ("'🐻👍🏽';", 5), ("'👨‍👩‍👧❤️🇨🇦';", 6), ("a\u0302 = ᐯ = 1; ", 11),
]


def explained(source):
    pathlib.Path("p.cree").write_bytes(source.encode())
    output_of("to-python", "p.cree", "-o", "p.py", "-g", "words")
    with open("report", "wb") as report:
        subprocess.run([sys.executable, "-X", "utf8", "p.py"], stdout=report, stderr=report)
    return output_of("explain", "p.cree", "p.py", "report", "-g", "words").decode()


def check(template, message, filler, filler_width, start, line_end):
    spellings = {python: chooser.choice([python, *cree]) for python, cree in WORDS.items()}
    template, message = (re.sub(r"\$(\w+)", lambda m: spellings[m[1]], text) for text in (template, message))

    expected, remark = [], f"error: {message}"
    for index, line in enumerate(template.split("\n")):
        if "«" in line:
            column = line.index("«") + 1 + (filler_width if index == 0 else 0)
            shown = (filler if index == 0 else "") + line.replace("«", "")
            number = start.count("\n") + index + 1
            expected.insert(0, re.escape(f"p.cree:{number}:{column}: {remark}\n  {shown}\n") + r"[ \t]*\^\n")
            remark = "note: called from here"

    source = (start + filler + template.replace("«", "")).replace("\n", line_end)
    actual = explained(source)
    assert re.fullmatch("".join(expected), actual), f"{source!r}\n{actual}"


use_glossary(*(f"{cree} = {python}" for python, spellings in WORDS.items() for cree in spellings))
chooser = random.Random(1)
STARTS = ["", "\ufeff\n", "masinaha('Name? ', end='')\n", "'''\nᐊ'''\n\n"]
for failure in FAILURES:
    for filler in chooser.sample(FILLERS, int(os.environ.get("ROUNDS", 2))):
        check(*failure, *filler, chooser.choice(STARTS), chooser.choice(["\n", "\r\n", "\r"]))

for filler in FILLERS:
    check(*FAILURES[0], *filler, "\ufeff", "\n")

functions = "".join(f"osîhtâ f{n}(x):\n    ᐯ ᑮᐍ f{n + 1}(ᐊᑭᐦᑕ([x]))\n" for n in range(10_000))
lines = explained(functions + "f9100(1)\n").splitlines()
assert len(lines) == 3 * 901 and lines[-3].startswith("p.cree:20000:10: error: NameError: name 'f10000'"), lines[-3:]
