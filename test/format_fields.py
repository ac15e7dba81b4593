#!/usr/bin/env python3
"""Runs programs that fill a string's fields by `format`, before and after they're converted.

Each way to write a field is tried with each way to call `format`, beside each reason to respell a
name. N is the field's name, and L is its label.
"""

import contextlib
import io
import itertools
import os
import pathlib
import subprocess

FIELDS = ["{N}", "{N!r:>4}", "{N.real}", "{0:{N}}", "{{x}} {0} {N}{N}"]
CALLS = [
    "'S'.format(1, L=3)",
    "('a '\n 'S').format(1, x=2, L=3)",
    "r'''S\n'''.format(1, **{}, L=dict(y=3)['y'])",
    "'S'.format(1, L=int('{N}'.format(L=3)))",
]
STARTS = ["", "name, wîhowin = 1, 2\n", "def format(name, wîhowin): 0\nstr = format(name=1, wîhowin=2)\n"]


def printed_by(source):
    with contextlib.redirect_stdout(io.StringIO()) as output:
        try:
            exec(source, {})
        except Exception as error:
            print(repr(error))
    return output.getvalue()


def convert(command, source):
    pathlib.Path("program").write_text(source, encoding="utf-8")
    result = subprocess.run([os.environ["PROGRAM"], command, "program", "-g", "words"], capture_output=True, text=True)
    assert result.returncode == 0, f"{source}\n{result.stderr}"
    return result.stdout


def program(start, name, label):
    lines = [f"print({call.replace('S', field)})\n" for call, field in itertools.product(CALLS, FIELDS)]
    return start + "".join(lines).replace("N", name).replace("L", label)


pathlib.Path("words").write_text("wîhowin = name\nkotak = else\n", encoding="utf-8")
for start, name in itertools.product(STARTS, ["wîhowin", "name", "kotak"]):
    source = program(start, name, name)
    expected = printed_by(source)
    assert "Error" not in expected, expected

    cree = convert("to-cree", source)
    for converted in convert("to-python", source), cree, convert("to-python", cree):
        assert printed_by(converted) == expected, f"{converted}\n{printed_by(converted)}"

# A label that no field names is translated, so it may fill one in Python's spelling.
python = convert("to-python", program("", "name", "wîhowin"))
assert python == program("", "name", "name"), python
