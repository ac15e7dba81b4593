"""The Python side of python.stet."""

import ast
import builtins
import io
import itertools
import re
import tokenize
import unicodedata
import warnings

from outline import outline_of
from stet import Kind, NamedWord, SyntaxProblem, Token, Tokens

BYTE_ORDER_MARK = "\ufeff"
NOT_ASCII = re.compile(r"[^\x00-\x7f]")
LONE_CARRIAGE_RETURN = re.compile(r"\r(?!\n)")
KINDS = {"NAME": Kind.word, "STRING": Kind.string, "COMMENT": Kind.comment, "NEWLINE": Kind.line_end}
LAYOUT = {"NL", "INDENT", "DEDENT", "ENDMARKER"}
BRACKETS = {"(": 1, "[": 1, "{": 1, ")": -1, "]": -1, "}": -1}

# Where a message may name a word of the program. The rest of it is English.
NAMED_WORD = re.compile(
    r"(?:(?<!\w)'|(?<='async )|(?<='yield )|repeated.*: |you mean (?=\w+\()|feature |\b(?=True|False|None|__debug__))"
    r"([^\s':*(]+)"
)
OTHER_LINE = re.compile(r"statement on line (\d+)")

# The site module adds these to a program's built-in names, but isn't loaded in the sandbox.
SITE_NAMES = {"copyright", "credits", "exit", "help", "license", "quit"}

# The compiler would print its warnings with positions that the student never wrote.
warnings.simplefilter("ignore")


class Source:
    """A program as Python reads it, and the byte offsets of its lines."""

    def __init__(self, source):
        body = source.removeprefix(BYTE_ORDER_MARK)
        self.start = size_of(source) - size_of(body)
        self.text = LONE_CARRIAGE_RETURN.sub("\n", body)
        self.lines = self.text.split("\n")
        self.starts = list(itertools.accumulate((size_of(line) + 1 for line in self.lines), initial=self.start))
        self.encoded = source.encode()

    def offset(self, row, byte_column):
        """Python puts some tokens and errors just past the end of a line, or of the file."""
        if row > len(self.lines):
            return len(self.encoded)
        return min(self.starts[row - 1] + byte_column, self.starts[row] - 1)

    def offset_of_character(self, row, column):
        line = self.lines[row - 1] if row <= len(self.lines) else ""
        return self.offset(row, size_of(line.removesuffix("\r")[:column]))

    def is_inside_character(self, offset):
        return self.encoded[offset] & 0xC0 == 0x80


def is_name(word):
    return word.isidentifier()


def builtin_names():
    return sorted(SITE_NAMES.union(dir(builtins)))


def size_of(text):
    return len(text.encode())


def in_ascii(text, width):
    """Returns text with the same tokens, in which `width` ASCII characters stand for each other one."""

    def stand_in(match):
        return ("z" if ("z" + match[0]).isidentifier() else "~") * width(match[0])

    return NOT_ASCII.sub(stand_in, text)


def tokens(source):
    # Before Python 3.12, tokenize ends a name at a combining accent, though the compiler doesn't.
    # One ASCII letter for each byte mends that, and makes its columns count bytes.
    program = Source(source)
    reader = io.StringIO(in_ascii(program.text, size_of), newline="\n")
    items, open_strings = [], []
    try:
        for token in tokenize.generate_tokens(reader.readline):
            name = tokenize.tok_name[token.type]
            start, end = program.offset(*token.start), program.offset(*token.end)

            # From Python 3.12, an f-string comes in pieces.
            if name.endswith("STRING_START"):
                open_strings.append(start)
            elif name.endswith("STRING_END"):
                name, start = "STRING", open_strings.pop()
            if open_strings or name in LAYOUT:
                continue

            # A symbol of several bytes became several tokens, so join them again.
            if start < end and program.is_inside_character(start):
                start = items.pop().start
            items.append(Token(KINDS.get(name, Kind.other), start, end))
    except (tokenize.TokenError, SyntaxError) as error:
        return Tokens(items, SyntaxProblem(items[-1].end if items else program.start, error.args[0], []))
    return Tokens(items, None)


def first_problem(source):
    program = Source(source)
    if "\0" in source:
        return SyntaxProblem(program.encoded.index(0), "a program can't contain a zero byte", [])
    if not declares_utf8(program):
        return SyntaxProblem(program.start, "the coding comment has to name UTF-8", [])

    try:
        try:
            tree = ast.parse(program.text)
        except SyntaxError as error:
            return parse_problem(source, program, error)

        # The parser lets some mistakes through, such as a `return` that's outside any function.
        compile(tree, "<program>", "exec", dont_inherit=True)
    except SyntaxError as error:
        start, end = (program.offset(*place) for place in places_of(error))
        return SyntaxProblem(start, error.msg, named_words(source, program, error.msg, start, end))
    except (RecursionError, MemoryError):
        return SyntaxProblem(program.start, "the program is too complex for Python to read", [])
    return None


def outline(source):
    program = Source(source)
    try:
        tree = ast.parse(program.text)
    except (SyntaxError, ValueError, RecursionError, MemoryError):
        return None
    return outline_of(tree, program)


def offset_of_column(quote, column):
    """A traceback gives a wide character two columns, and any other one, even a combining accent."""
    widths = (2 if unicodedata.east_asian_width(character) in ("W", "F") else 1 for character in quote)
    ends = itertools.takewhile(lambda end: end <= column, itertools.accumulate(widths))
    return size_of(quote[: sum(1 for _ in ends)])


def declares_utf8(program):
    """ast ignores a coding comment in text, but Python obeys it when it runs the file."""
    try:
        encoding, _ = tokenize.detect_encoding(io.BytesIO(program.text.encode()).readline)
        return program.text.encode().decode(encoding) == program.text
    except (SyntaxError, LookupError, UnicodeError):
        return False


def places_of(error):
    """The row and column at which it starts, and at which it ends, or else the next line starts."""
    row = max(error.lineno or 1, 1)
    has_end = error.end_lineno and (error.end_offset or 0) > 0
    return (row, max((error.offset or 1) - 1, 0)), (error.end_lineno, error.end_offset - 1) if has_end else (row + 1, 0)


def parse_error(text):
    try:
        ast.parse(text)
    except SyntaxError as error:
        return error
    return None


def parse_problem(source, program, error):
    places = (row, _), _ = places_of(error)

    # Python places a mistake in a string at the token after it, or before 3.12, counts its column
    # from the f-string's brace. So point at the string that has the same mistake by itself.
    for kind, start, end in tokens(source).items:
        if kind == Kind.string and start < program.offset(row + 1, 0):
            alone = parse_error(program.encoded[start:end].decode())
            if alone and alone.msg == error.msg:
                return SyntaxProblem(start, error.msg, [])

    # Some of the parser's columns count bytes and some count characters. In ASCII they agree.
    twin = parse_error(in_ascii(with_room_for_end(program, error), len))
    if twin and (twin.msg, twin.lineno) == (error.msg, error.lineno):
        places = places_of(twin)
    start, end = (program.offset_of_character(*place) for place in places)
    return SyntaxProblem(start, error.msg, named_words(source, program, error.msg, start, end))


def with_room_for_end(program, error):
    """The parser cuts an error's last column to the length of its first line, so lengthen that."""
    lines = list(program.lines)
    if error.lineno and error.lineno < (error.end_lineno or 0) <= len(lines):
        first, last = lines[error.lineno - 1], lines[error.end_lineno - 1]
        code = first.rstrip("\\\r")
        lines[error.lineno - 1] = code + " " * len(last) + first[len(code) :]
    return "\n".join(lines)


def named_words(source, program, message, start, end):
    matches = list(NAMED_WORD.finditer(message))
    if not matches:
        return []
    if line := OTHER_LINE.search(message):
        start, end = program.offset(int(line[1]), 0), program.offset(int(line[1]) + 1, 0)

    places = places_of_words(source, program, start, end)
    found = (match for match in matches if match[1] in places)
    return [NamedWord(match[1], size_of(message[: match.start(1)]), *places[match[1]]) for match in found]


def places_of_words(source, program, start, end):
    """Each word's first place in that range, of those inside the fewest brackets.

    A word that isn't in the range gets its last place before it, in the same statement.
    """
    before, within, depth = {}, [], 0
    for kind, first, last in tokens(source).items:
        if first >= end:
            break
        text = unicodedata.normalize("NFKC", program.encoded[first:last].decode())
        depth += BRACKETS.get(text, 0)
        if kind == Kind.line_end and first < start:
            before.clear()
        elif kind == Kind.word and first >= start:
            within.append((depth, (first, last), text))
        elif kind == Kind.word:
            before[text] = first, last
    return before | {text: place for _, place, text in sorted(within, reverse=True)}
