# Reviews
Since these were written, the first review's bugs 1 and 6 and the second's bugs 1 and 2 have been mended,
and a name that an f-string would split is refused. The other findings stand, and are in README.md's Limits.

## 2027-01-07, at 736fa08
**Tried, with no fault found**
- 3,000 drawn programs ran the same with mixed marks as with one. Those that had only the Cree spelling,
  and that work with a plain name in its place, printed the same as with that name.
- 134 modules of Python's library went to Cree and back, by the map, and without it after their marks
  were mixed. 3,000 damaged programs caused no panic.
- Links to an input, a map cut short, empty files, a byte-order mark with mixed line ends, and the
  command piped into itself.
- 20,000 lines, one line of 300,000 characters, and a glossary of 10,000 entries each took under 4 s.

About 90 programs were also written by hand, converted, run and explained. They showed these bugs.

### Bugs, worst first
The glossary has `wîhowin = name`, `akihta = len`, `akihtâson = count` and `iskwâyâc = end`.

**1. A label for an outside function is respelled as if it were the student's parameter.**

    import threading
    class Runner(threading.Thread):
        def __init__(self, name):
            super().__init__(name=name)
            wîhowin = name.upper()
    Runner("Ann")

This runs as it stands. Its conversion should run too, or be refused: `name=` is `Thread`'s, and rule 5
in NOTES.md has no limit for it. `to-python` exits 0 and writes `super().__init__(name_1=name_1)`, which
stops with a TypeError.

The same happens with just one spelling, where the word stays in Cree, and in a call of a built-in:

    class Trip:
        def __init__(self, iskwâyâc):
            self.iskwâyâc = iskwâyâc
        def print(self):
            print(f"to {self.iskwâyâc}", iskwâyâc="!")
    Trip("home").print()

It should print `to home!`, or be refused. It converts, and then stops with `'iskwâyâc' is an invalid
keyword argument for print()`.

**2. A field stays in Cree, but its label in `replace` is translated.**

    from dataclasses import dataclass, replace
    @dataclass
    class A:
        wîhowin: str
    a = A(wîhowin="x")
    b = replace(a, wîhowin="y")
    print(f"{b.wîhowin}")

It should print `y`, or be refused as `partial(f, x=1)` is. The name is written in one way throughout,
and rule 8 says that no word is left with nothing to refer to. `to-python` exits 0 and writes
`replace(a, name="y")`, which stops with a TypeError. `explain` then says that `A.__init__()` got an
unexpected argument `'wîhowin'`, the very field that the student gave it.

**3. `explain` translates the student's own message, if it was raised in a worker process.**

    from concurrent.futures import ProcessPoolExecutor
    def f(x):
        raise TypeError("call len() first")
    with ProcessPoolExecutor(1) as p:
        print(akihta(p.submit(f, 1).result()))

README.md and rule 12 say that the message of the student's own `raise` is unchanged. Given Python's
report, `explain` prints `TypeError: call akihta() first`.

**4. An error about an f-string points to another string, on another line.**

    print("Hello "
          "there "
          f"{akihta([1])}")

By rule 6, the refusal belongs at 3:7. It's at 1:7, and shows only `print("Hello "`, under the words
``Python wouldn't know `akihta` in this one``.

**5. `explain` shows marks that the student didn't type at the faulty word.**

    def f(a): pass
    wîhowin = 1
    f(wîhowin, wīhowin=2)

The label was typed `wīhowin`, and README.md and the ticket say that an error shows the marks typed there.
`explain` prints `got an unexpected keyword argument 'wîhowin'`.

**6. A variable in an f-string is refused, if its word is also called after a dot.**

    akihtâson = "banana".akihtâson("a")
    print(f"{akihtâson}")

It should print `3`. README.md says that such a variable stays in Cree, and NOTES.md that a string's
member is never the student's. `to-python` exits 1, saying that Python wouldn't know `akihtâson`.

**7. A keyword that's the student's name is refused after the colon in a dictionary.**

    from = "Ann"
    print({"a": from + "!"})

It should print `{'a': 'Ann!'}`. NOTES.md makes it a name throughout, except where it plainly begins its
own statement. `to-python` notes that `from` is written as `from_1`, but reports `invalid syntax` at 2:13.
After `pass = "secret"`, `lambda: pass` is refused in the same way.

### For the owner to decide
Each of these was run. The conversion succeeds, and the program then goes wrong. Should it be refused,
or get a warning?

**Not in README.md's Limits**
- **A program in two files.** helper.cree sets `wîhowin = "Ann"`, and its `greet()` prints
  `f"hi {wîhowin}"`, so the word stays in Cree. In a second file, `helper.wîhowin = "Bo"` becomes
  `helper.name = "Bo"`, with no note, and `helper.greet()` still prints `hi Ann`.

**Known gaps that give a wrong answer, with no error**
- With `ᐑᐦᐅᐏᐣ = name` too, `wîhowin = "a"`, then `ᐑᐦᐅᐏᐣ = "b"`, then `print(f"{wîhowin}")` prints `a`.
- `dict(wîhowin=1).get("wîhowin")` is `None`, with no note.
- A `**keys` parameter gets the key `wîhowin`, and not `name`, once an unrelated function has that word
  as a parameter in an f-string.
- After `def akihta(x): return 99`, `f"{len([1])}"` is `99`, with no note.
- In a subclass of `Thread`, `self.wîhowin = 5` sets the thread's name, and reads back as `'5'`.

**Known gaps that stop the run**
- Once a student's member `wîhowin` is in an f-string, `p.wîhowin` after `p = Path("a/b")` isn't
  translated. An ordinary lesson could meet this one.
- `namedtuple("P", "wîhowin age")`, `"{0.wîhowin}".format(a)`, and `format` on a variable all lose the name.
- `"{wîhowin}".format(wîhowin=1)` is a KeyError if it's typed with combining marks, as in Python.
- `sum = 0` and `mâmawi += 1`, for `mâmawi = sum`, are split by any `import *`, or if `mâmawi` is also called.
- A function that uses `akihtâson` for `count` fails, if `akihtâson` gets its own value after the call.

## 2027-01-07, second review, at 5275439
The code hasn't changed, so the bugs above are still open, and aren't repeated here.

**Tried, with no fault found**
- 1,478 programs with one damaged token, in both scripts, had their error just where Python puts it in
  the plain version.
- About 25 odd glossaries, with overlapping phrases, hyphens and invisible characters.
- A full disk, a closed output, a missing folder, a dangling link, `/dev/stdin`, two conversions to the
  same files at once, and an `ast.py` in the current folder. No input or earlier map was lost.
- Very deep nesting caused no panic, and a syntax error after 40,000 strings took 2 s.

About 150 programs were also written by hand, with attention to `to-cree`, keywords as names, classes
that use `niya`, and errors in calls of several lines. They showed these bugs.

### Bugs, worst first
The glossary has `niya = self`, `wîhowin = name`, `itwêwin = str`, `akihtâson = count`, `iskwâyâc = end`,
and the entries of examples/glossary.txt.

**1. A word stays in Cree above its first value, where it means the built-in.**

    print(list(map(itwêwin, [1, 2])))
    itwêwin = "tânisi"
    print(f"{itwêwin}")

It should print `['1', '2']` and `tânisi`, as it does with `print(itwêwin)` on the last line, or be
refused (rule 5). Line 1 is in no function, comprehension or loop, so no limit covers it. `to-python`
exits 0 and leaves `map(itwêwin, …)`, which stops with a NameError.

**2. Once `niya` is in an f-string, `niya.x` isn't treated as `self.x`.**

    class Dog:
        def __init__(niya, wîhowin):
            niya.wîhowin = wîhowin
        def __str__(niya):
            return f"{niya.wîhowin}"
    d = Dog("Rex")
    print(d, d.name)

By README.md and rule 8 it should be refused, since `name` is left with nothing to refer to. It is refused
with `self` in place of `niya`, and it prints `Rex Rex` with no f-string. As written, `to-python` exits 0
and the program stops with an AttributeError.

A good program is also refused, with "this could be something else's" at `niya.name`. It should print
`3`, as it does with `self`, or with no f-string:

    class A:
        def __init__(niya):
            niya.name, niya.wîhowin, niya.age = "Ann", "Bo", 3
            print(f"{niya.age}")
    A()

**3. A built-in is renamed as the student's variable, after an `if` that's skipped or a `del`.**

    quiet = False
    if quiet:
        print = lambda *a: None
    print("a")
    masinaha("b")

It should print `a` and `b`, or be refused (rule 5). README.md's "When code runs" covers only functions,
comprehensions and loops. `to-python` exits 0 and writes `print_1("a")`, which stops with a NameError.
So does `len = 3`, then `del len`, then `print(len("ab"), akihta("a"))`, which should print `2 1`.

**4. Some keywords that are given a value aren't taken for names.** Each of these is a whole program:

    print(sorted([2, 1], key=lambda kotak: -kotak))

    def votes(êhâ, namôya): return êhâ - namôya

    class Letter:
        def __init__(niya, a, b):
            niya.from, niya.to = a, b

NOTES.md says that a keyword in either language that's given a value is the student's name, and
`def f(a, kotak)` and `namôya = 1` do convert. Each of these gets only `invalid syntax` at the name, with
no note that it's a keyword. So do `lambda class: -class`, and a dataclass's field `from: str`.

**5. `explain` translates a name that came from a string, if the call takes two lines.**

    wîhowin = "Ann"
    keys = {"name": 1}
    def f(a): pass
    f(1,
      **keys)

It should say `unexpected keyword argument 'name'`, by rule 12 and the ticket, and does if the call is on
one line. It says `'wîhowin'`, which isn't a key of `keys`. It also says `no attribute 'wîhowin'` when the
same first line is followed by `key = attrgetter("name")` and `sorted([1, 2], key=key)`.

**6. `explain` calls a fresh report out of date, if `__del__` fails as Python exits.**

    class A:
        def __del__(self): print(self.x)
    a = A()
    print(1 / 0)

The report is of this very program, so it should be explained, or refused for a true reason. `explain`
exits 1 with "the report doesn't quote the converted program as it is now, so run it again", and another
run can't help.

### For the owner to decide
Each of these was run, and the conversion succeeds. They follow from a rule or a limit that's written
down, or from a choice that an owner could have made. Should any be refused, or get a warning?

**A wrong answer, with no error**
- After `name = "Ann"`, a function with `global wîhowin` and `wîhowin = "Bo"` leaves `name` as `Ann`.
  Likewise, `self.wîhowin = n` in one method doesn't change the `self.name` that `__init__` set.
- If a class sets `self.name`, `d.wîhowin = "Bo"` changes it, but not once `f"{d.wîhowin}"` is added.
  The same goes for a thread's name.
- `to-cree` writes `show(niya_1="I")` for `def show(**words)`, and so changes the key, if an unrelated
  function has a parameter `niya`. Without that function, it refuses the program.
- A renamed member of an `Enum` or a dataclass is printed with its number, as in `S(max_1=2)`.

**The run stops**
- `p = SimpleNamespace(akihtâson=0)` and `p.akihtâson += 1` work until `f"{p.akihtâson}"` is added.
- `show("a", iskwâyâc="!")`, where `show` passes its labels on to `print`, works until an unrelated
  function has that word as a parameter in an f-string.
- After `namôya = 0`, `kîspin namôya(done):` calls the number. After `t.return = 1`, `return(n + 1)` in
  any function becomes a call of `return_1`.
- A slip in the glossary, such as `tâpwê = true`, passes `check`. The student is then told that `tâpwê`
  isn't defined.
- A glossary's `ᐊᐧ` (a syllabic and a separate dot) doesn't match a student's `ᐘ` (one character), though
  they look alike. Keyboards may differ in this, as they do with the two marks.

**Explanations and speed**
- For `name.wîhowin`, `explain` says `no attribute 'name'`, and for `f(name, wîhowin=2)` it names the
  label `'name'`. This is like bug 5 of the first review, but with Python's spelling.
- One file that defines the same class and subclass 300 times takes 3 s, and with 1,000 it was stopped
  after 45 s. No lesson is likely to do that.
