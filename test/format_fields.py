#!/usr/bin/env python3
"""Runs programs that fill a string's fields by `format`, before and after they're converted.

Each way to write a field is tried with each way to call `format`, beside each reason to respell a
name. N is the field's name, and L is its label.
"""

import itertools

from running import must_convert, printed_by, use_glossary

FIELDS = ["{N}", "{N!r:>4}", "{N.real}", "{0:{N}}", "{{x}} {0} {N}{N}"]
CALLS = [
    "'S'.format(1, L=3)",
    "('a '\n 'S').format(1, x=2, L=3)",
    "r'''S\n'''.format(1, **{}, L=dict(y=3)['y'])",
    "'S'.format(1, L=int('{N}'.format(L=3)))",
]
STARTS = ["", "name, wîhowin = 1, 2\n", "def format(name, wîhowin): 0\nstr = format(name=1, wîhowin=2)\n"]


def program(start, name, label):
    lines = [f"print({call.replace('S', field)})\n" for call, field in itertools.product(CALLS, FIELDS)]
    return start + "".join(lines).replace("N", name).replace("L", label)


use_glossary("wîhowin = name", "kotak = else")
for start, name in itertools.product(STARTS, ["wîhowin", "name", "kotak"]):
    source = program(start, name, name)
    expected = printed_by(source, repr)
    assert "Error" not in expected, expected

    cree = must_convert(source, "to-cree")
    for converted in must_convert(source), cree, must_convert(cree):
        assert printed_by(converted, repr) == expected, f"{converted}\n{printed_by(converted, repr)}"

# A label that no field names is translated, so it may fill one in Python's spelling.
python = must_convert(program("", "name", "wîhowin"))
assert python == program("", "name", "name"), python
