"""Helps a script to call the command, and to run the programs that it writes."""

import contextlib
import io
import os
import pathlib
import subprocess


def use_glossary(*lines):
    pathlib.Path("words").write_text("\n".join(lines), encoding="utf-8")


def run(*arguments):
    """The command's result, with what it printed as bytes."""
    return subprocess.run([os.environ["PROGRAM"], *arguments], capture_output=True)


def output_of(*arguments):
    """The bytes that the command prints. It has to succeed."""
    result = run(*arguments)
    assert result.returncode == 0, result.stderr.decode()
    return result.stdout


def convert(source, command="to-python"):
    """The converted program and None, or else None and the first line of its refusal."""
    pathlib.Path("program").write_text(source, encoding="utf-8")
    result = run(command, "program", "-g", "words")
    assert result.returncode in (0, 1), f"{source}\n{result.stderr.decode()}"
    return (None, result.stderr.decode().splitlines()[0]) if result.returncode else (result.stdout.decode(), None)


def must_convert(source, command="to-python"):
    """The converted program."""
    converted, refusal = convert(source, command)
    assert refusal is None, f"{source}\n\n{refusal}"
    return converted


def must_refuse(source, command="to-python"):
    """The first line of the program's refusal."""
    converted, refusal = convert(source, command)
    assert refusal, f"{source}\n\n{converted}"
    return refusal


def printed_by(python, show_error=None):
    """What the program prints. An error stops the script, unless `show_error` gives a line to print for it."""
    with contextlib.redirect_stdout(io.StringIO()) as output:
        try:
            exec(python, {"__name__": "__main__"})
        except Exception as error:
            if not show_error:
                error.add_note(python)
                raise
            print(show_error(error))
    return output.getvalue()


def error_kind(error):
    """Leaves out the message, for two programs that spell a name differently."""
    return type(error).__name__


def place_of_dollar(marked):
    """How an error begins, if it's at the place that's marked with a dollar sign."""
    before = marked[: marked.index("$")].split("\n")
    return f"program:{len(before)}:{len(before[-1]) + 1}: error: "
