#!/usr/bin/env python3
"""Converts Python's own library to Cree and back, and then one very large program.

It takes every tenth module, or every Nth if it's given N.
"""

import builtins
import io
import keyword
import pathlib
import sys
import sysconfig
import tokenize

from running import output_of, use_glossary


def made_up_word(number):
    """A third are single words, a third are phrases and a third have hyphens. None is real Cree."""
    return chr(0x1431 + number) + ["", " ", "-"][number % 3] + "ᙯᙯ"


def literals(source):
    tokens = tokenize.tokenize(io.BytesIO(source).readline)
    return [token.string for token in tokens if token.type in (tokenize.STRING, tokenize.COMMENT)]


def check(source):
    pathlib.Path("original").write_bytes(source)
    output_of("to-cree", "original", "-g", "words", "-o", "cree", "--save-map", "to-cree.map")
    cree = pathlib.Path("cree").read_bytes()
    assert output_of("restore", "cree", "to-cree.map") == source
    if sys.version_info < (3, 12):  # Later versions of tokenize look inside f-strings.
        assert literals(cree) == literals(source)
        tokens = tokenize.tokenize(io.BytesIO(cree).readline)
        assert not any(token.type == tokenize.NAME and token.string in python_words for token in tokens)

    output_of("to-python", "cree", "-g", "words", "-o", "python", "--save-map", "to-python.map")
    assert pathlib.Path("python").read_bytes() == source
    assert output_of("restore", "python", "to-python.map") == cree


python_words = {*keyword.kwlist, *keyword.softkwlist, *dir(builtins), "self", "append", "os"}
use_glossary(*(f"{made_up_word(number)} = {word}" for number, word in enumerate(sorted(python_words))))

modules = sorted(pathlib.Path(sysconfig.get_path("stdlib")).glob("*.py"))
assert modules
for module in modules[:: int(sys.argv[1]) if len(sys.argv) > 1 else 10]:
    print(module.name)
    check(module.read_bytes())

check("".join(f"def f{n}(x):\n    return len(x) if x else None  # ᐊ\n" for n in range(10_000)).encode())
