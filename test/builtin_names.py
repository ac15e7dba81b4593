#!/usr/bin/env python3
"""Checks that the command knows every name that Python gives a program, wherever it comes from."""

import builtins
import keyword

from running import must_convert, run, use_glossary

names = [name for name in dir(builtins) if not keyword.iskeyword(name)]

# None of them can be a Cree word.
use_glossary(*(f"{name} = meaning{n}" for n, name in enumerate(names)))
errors = run("check", "-g", "words").stderr.decode()
accepted = [name for name in names if f"error: `{name}` is also a Python word" not in errors]
assert not accepted, f"accepted as Cree words: {accepted}"

# A student's parameter hides none of them from the glossary's word.
use_glossary(*(f"word{n} = {name}" for n, name in enumerate(names)))
python = must_convert("".join(f"lambda {name}: word{n}\n" for n, name in enumerate(names)))
assert python.splitlines() == [f"lambda {name}_1: {name}" for name in names], python
