"""Helps a script to convert programs, and to run what they become."""

import contextlib
import io
import os
import pathlib
import subprocess


def use_glossary(*lines):
    pathlib.Path("words").write_text("\n".join(lines), encoding="utf-8")


def convert(source, command="to-python"):
    """The converted program and None, or else None and the first line of its refusal."""
    pathlib.Path("program").write_text(source, encoding="utf-8")
    result = subprocess.run([os.environ["PROGRAM"], command, "program", "-g", "words"], capture_output=True)
    assert result.returncode in (0, 1), f"{source}\n{result.stderr.decode()}"
    return (None, result.stderr.decode().splitlines()[0]) if result.returncode else (result.stdout.decode(), None)


def printed_by(python):
    """What the program prints, and then the kind of any error that stops it."""
    with contextlib.redirect_stdout(io.StringIO()) as output:
        try:
            exec(python, {"__name__": "__main__"})
        except Exception as error:
            print(type(error).__name__)
    return output.getvalue()


def place_of_dollar(marked):
    """How an error begins, if it's at the place that's marked with a dollar sign."""
    before = marked[: marked.index("$")].split("\n")
    return f"program:{len(before)}:{len(before[-1]) + 1}: error: "
