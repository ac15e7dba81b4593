#!/usr/bin/env python3
"""Checks that the command knows every name that Python gives a program, wherever it comes from."""

import builtins
import keyword
import os
import pathlib
import subprocess


def run(*arguments):
    return subprocess.run([os.environ["PROGRAM"], *arguments, "-g", "words"], capture_output=True, text=True)


names = [name for name in dir(builtins) if not keyword.iskeyword(name)]

# None of them can be a Cree word.
pathlib.Path("words").write_text("".join(f"{name} = meaning{n}\n" for n, name in enumerate(names)))
errors = run("check").stderr
accepted = [name for name in names if f"error: `{name}` is also a Python word" not in errors]
assert not accepted, f"accepted as Cree words: {accepted}"

# A student's parameter hides none of them from the glossary's word.
pathlib.Path("words").write_text("".join(f"word{n} = {name}\n" for n, name in enumerate(names)))
pathlib.Path("program").write_text("".join(f"lambda {name}: word{n}\n" for n, name in enumerate(names)))
result = run("to-python", "program")
assert result.stdout.splitlines() == [f"lambda {name}_1: {name}" for name in names], result
