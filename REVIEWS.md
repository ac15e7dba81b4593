# Reviews

## 2027-01-07, at 736fa08
**Tried, with no fault found**
- 3,000 drawn programs ran the same with mixed marks as with one. Those that had only the Cree spelling,
  and that work with a plain name in its place, printed the same as with that name.
- 134 modules of Python's library went to Cree and back, by the map, and without it after their marks
  were mixed. 3,000 damaged programs caused no panic.
- Links to an input, a map cut short, empty files, a byte-order mark with mixed line ends, and the
  command piped into itself.
- 20,000 lines, one line of 300,000 characters, and a glossary of 10,000 entries each took under 4 s.

About 90 programs were also written by hand, converted, run and explained. They showed these bugs.

### Bugs, worst first
The glossary has `wîhowin = name`, `akihta = len`, `akihtâson = count` and `iskwâyâc = end`.

**1. A label for an outside function is respelled as if it were the student's parameter.**

    import threading
    class Runner(threading.Thread):
        def __init__(self, name):
            super().__init__(name=name)
            wîhowin = name.upper()
    Runner("Ann")

This runs as it stands. Its conversion should run too, or be refused: `name=` is `Thread`'s, and rule 5
in NOTES.md has no limit for it. `to-python` exits 0 and writes `super().__init__(name_1=name_1)`, which
stops with a TypeError.

The same happens with just one spelling, where the word stays in Cree, and in a call of a built-in:

    class Trip:
        def __init__(self, iskwâyâc):
            self.iskwâyâc = iskwâyâc
        def print(self):
            print(f"to {self.iskwâyâc}", iskwâyâc="!")
    Trip("home").print()

It should print `to home!`, or be refused. It converts, and then stops with `'iskwâyâc' is an invalid
keyword argument for print()`.

**2. A field stays in Cree, but its label in `replace` is translated.**

    from dataclasses import dataclass, replace
    @dataclass
    class A:
        wîhowin: str
    a = A(wîhowin="x")
    b = replace(a, wîhowin="y")
    print(f"{b.wîhowin}")

It should print `y`, or be refused as `partial(f, x=1)` is. The name is written in one way throughout,
and rule 8 says that no word is left with nothing to refer to. `to-python` exits 0 and writes
`replace(a, name="y")`, which stops with a TypeError. `explain` then says that `A.__init__()` got an
unexpected argument `'wîhowin'`, the very field that the student gave it.

**3. `explain` translates the student's own message, if it was raised in a worker process.**

    from concurrent.futures import ProcessPoolExecutor
    def f(x):
        raise TypeError("call len() first")
    with ProcessPoolExecutor(1) as p:
        print(akihta(p.submit(f, 1).result()))

README.md and rule 12 say that the message of the student's own `raise` is unchanged. Given Python's
report, `explain` prints `TypeError: call akihta() first`.

**4. An error about an f-string points to another string, on another line.**

    print("Hello "
          "there "
          f"{akihta([1])}")

By rule 6, the refusal belongs at 3:7. It's at 1:7, and shows only `print("Hello "`, under the words
``Python wouldn't know `akihta` in this one``.

**5. `explain` shows marks that the student didn't type at the faulty word.**

    def f(a): pass
    wîhowin = 1
    f(wîhowin, wīhowin=2)

The label was typed `wīhowin`, and README.md and the ticket say that an error shows the marks typed there.
`explain` prints `got an unexpected keyword argument 'wîhowin'`.

**6. A variable in an f-string is refused, if its word is also called after a dot.**

    akihtâson = "banana".akihtâson("a")
    print(f"{akihtâson}")

It should print `3`. README.md says that such a variable stays in Cree, and NOTES.md that a string's
member is never the student's. `to-python` exits 1, saying that Python wouldn't know `akihtâson`.

**7. A keyword that's the student's name is refused after the colon in a dictionary.**

    from = "Ann"
    print({"a": from + "!"})

It should print `{'a': 'Ann!'}`. NOTES.md makes it a name throughout, except where it plainly begins its
own statement. `to-python` notes that `from` is written as `from_1`, but reports `invalid syntax` at 2:13.
After `pass = "secret"`, `lambda: pass` is refused in the same way.

### For the owner to decide
Each of these was run. The conversion succeeds, and the program then goes wrong. Should it be refused,
or get a warning?

**Not in README.md's Limits**
- **A program in two files.** helper.cree sets `wîhowin = "Ann"`, and its `greet()` prints
  `f"hi {wîhowin}"`, so the word stays in Cree. In a second file, `helper.wîhowin = "Bo"` becomes
  `helper.name = "Bo"`, with no note, and `helper.greet()` still prints `hi Ann`.

**Known gaps that give a wrong answer, with no error**
- With `ᐑᐦᐅᐏᐣ = name` too, `wîhowin = "a"`, then `ᐑᐦᐅᐏᐣ = "b"`, then `print(f"{wîhowin}")` prints `a`.
- `dict(wîhowin=1).get("wîhowin")` is `None`, with no note.
- A `**keys` parameter gets the key `wîhowin`, and not `name`, once an unrelated function has that word
  as a parameter in an f-string.
- After `def akihta(x): return 99`, `f"{len([1])}"` is `99`, with no note.
- In a subclass of `Thread`, `self.wîhowin = 5` sets the thread's name, and reads back as `'5'`.

**Known gaps that stop the run**
- Once a student's member `wîhowin` is in an f-string, `p.wîhowin` after `p = Path("a/b")` isn't
  translated. An ordinary lesson could meet this one.
- `namedtuple("P", "wîhowin age")`, `"{0.wîhowin}".format(a)`, and `format` on a variable all lose the name.
- `"{wîhowin}".format(wîhowin=1)` is a KeyError if it's typed with combining marks, as in Python.
- `sum = 0` and `mâmawi += 1`, for `mâmawi = sum`, are split by any `import *`, or if `mâmawi` is also called.
- A function that uses `akihtâson` for `count` fails, if `akihtâson` gets its own value after the call.
