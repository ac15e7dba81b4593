# Notes

## Open questions
None.

## Rules that must always hold
"The limits" are those that README.md gives under Limits.

1. Converting my program, and converting it back with its saved map, gives me my exact text.
2. My strings and comments are never translated. Nor are my own messages and data in an error, apart
   from three limits: a library's message, a worker process, and a name from a string that's off the
   marked line.
3. A glossary that could be read in two ways is refused.
4. The command never invents a Cree word. Each one that it writes comes from the glossary. A hint offers
   only the glossary's own spelling, and never changes a conversion.
5. My own names never get mixed up with the glossary's words, or with Python's, outside the limits. A
   function that I define under a Cree word never takes over a built-in or imported name that I wrote in
   Python outside a string, and `import *` counts as importing it. A label for a function that's plainly
   not mine is never respelled to suit my parameter. The limits give the calls in which that isn't
   plain.
6. An error points to the place in the text that I wrote. The limit is an f-string that's joined to
   earlier strings, where it points to the first. An explanation shows only lines that I wrote, and only
   if they became the lines that the report quotes.
7. The command never writes over the files that it was given to read, and a conversion that fails never
   costs me the map of an earlier one.
8. Renaming never leaves one of my words with nothing to refer to, when my program defines it. The
   limits are `import *`, a value that's taken to be there before it's given or after it's skipped or
   deleted, a name in another file, and a string, a member or a label that isn't followed.
9. A glossary word means the same, whichever of the two marks I type: a circumflex or a macron.
10. My class is accepted or refused alike, and runs alike, whether I write `self` or the glossary's word
    for it throughout. The limit is a phrase for `self`, which can't be in an f-string.
11. A program that shows my name in an f-string runs as it does without the f-string, or it's refused,
    outside the limits. So the f-string never changes what the rest of my program does, and a glossary
    word in it never shows another variable's value.

## Other rules

### Files and errors
- Files are UTF-8. A byte-order mark and the kind of line ends are kept. A Python version whose coding
  comment would change how its text is read is refused.
- An existing output or map is replaced, the map last, unless it's a pipe or a device. A failure after
  the output is written puts back what both files held, but may leave a new file or printed text.
- Only a program's first error is reported, in Python's English, and nothing is written. A column counts
  characters as a reader sees them. A word that isn't at the error's place, such as a missing `else`, is
  named in Python.

### Words and phrases
- A glossary word has to be one that Python allows in a name, so `'` and `᙮` are refused. `ʼ` (U+02BC)
  is allowed. A glossary line that only repeats another is ignored.
- The longest phrase wins. Its words are on one line, with any spaces between them, including the narrow
  no-break space. A hyphen in an entry matches only a hyphen with no spaces around it. A phrase may be
  made of other entries if Python never has those side by side, such as `else if`.
- A phrase that could also be read as the student's own variables, imports or members is refused,
  whichever mark either has.
- Words after a dot are translated too, so a glossary can name methods.
- A keyword in either language that's given a value is the student's name throughout, except where it
  plainly begins its own statement, or in the places that README.md's Limits give. `True`, `False` and
  `None` are never names.
- `to-cree` writes the first entry that's listed for a word, unless `--script` names a script that has
  one. A word with no entry stays in Python.
- `to-cree` refuses a name that's a whole entry but comes from outside the program, such as an import.

### Marks
- A spelling is an entry's if Python takes them to be the same (Unicode's NFKC), once each macron on an
  a, e, i or o is read as a circumflex, even beside another accent. The glossary's own lines are
  compared in that way too. Any other name is compared as Python does, even if it's one word of a
  phrase.
- A glossary word that stays in Cree is written with one set of marks for each variable: those of an
  f-string, a field or an import that has it, or else the first that were typed. A program is refused if
  two strings or imports disagree about them, as in `f"{wîhowin} {wīhowin}"`. The word's members and labels
  count as one variable. So do its parameters with them, if it's ever a label, and the module's
  variable, if a class's body both sets and reads it. A label that fills a `format` field takes the
  field's marks.

### One name or two
- Where a glossary word has something else to mean (README.md), or one class gives a value to both
  spellings, the Python spelling is renamed wherever it refers to the student's value. A variable keeps
  its spelling if a glossary word means it and none clashes with it. If both happen, the word that means
  it is renamed too.
- An update gives neither spelling a value of its own. That's `+=` and its like, an assignment under
  `nonlocal`, or one that needs the old value, as in `x = x + 1` or `if n > x: x = n`. Nor does a bare
  annotation, outside a class. `global` and `nonlocal` are about the spelling that they name.
- A running total is one name the other way round too, as with `mâmawi = 0` and `sum += x`. An update of
  one function's variable doesn't make the word a total outside that function, and a call after a dot
  isn't a call of the word.
- The name in `import x as name` is both an import and the program's value for that spelling. A program
  is refused if an imported name would have to be renamed.
- Above the first value that a module or a class gives it, a built-in or imported name is still
  Python's, in either spelling. That includes a class's body, but not a loop that gives the value. An
  f-string there can't have the glossary's word for it.
- A program is refused if a word would surely be left with nothing to refer to, though it would find a
  value if its name had one spelling. So once `akihtâson` stays in Cree, `count` can't mean it.

### Words that stay in Cree
- A function that stays in Cree may be a lambda that's assigned to the word. One that's named by a
  phrase can't stay, so the program is refused.
- A glossary word that's given a value and never called stays in Cree, if it's in an f-string or the
  program writes its built-in or imported name in Python. One that's called stays only where its value
  would hide that name, and if one parameter stays, they all do. A program is refused if that value is
  named by a phrase, or is a module's variable that's called from a function or a comprehension.
- With an `import *`, a variable or a parameter stays in Cree for any Python spelling that it would hide
  and that's never set or updated. That has to reach the same variable, so another function's `color`
  doesn't count. A method's first parameter doesn't stay, unless the method is static, so that `niya`
  and `self` are one name.

### F-strings
- A variable stays in Cree for an f-string even if a method of the same word is called, as in
  `akihtâson = xs.akihtâson(1)`. The word's members are then translated, so an f-string can't have one,
  unless each call is plainly a string's, a collection's or an import's.
- A built-in or imported name that's called in an f-string counts as written in Python, as with
  `akihta = 3` and `f"{len(x)}"`. It keeps a variable or a parameter in Cree only where that would hide
  the name, which may be one from `import *`. So `to-cree` refuses `def f(len): f"{len(x)}"`.
- A name is split if, with no f-string, two of its spellings would be one variable, or one member of a
  class or its heirs. So `f"{wîhowin}"` is refused after `wîhowin = "a"` and `ᐑᐦᐅᐏᐣ = "b"`. It's refused
  even if the f-string shows another value of that word, or the program would happen to work. The error
  is where the other spelling is first given a value, or else where it's updated or read. If both are in
  f-strings, the one that comes first in the program counts as the f-string's. Separate variables, and
  members of unrelated classes, may be spelled differently.
- A glossary word in an f-string means the variable, parameter or function that it would mean at that
  place outside the string. If that one is translated, the program is refused at the first such
  f-string, even though another of the same word stays in Cree further out. So a `def mâmawi` that's
  compared with `sum` can't show a total of its own that's also called `mâmawi`.
- An f-string's word is also refused if it means a variable in the other script or in Python's spelling,
  unless it would look past that one outside the string too. An error of another kind comes before this
  one, such as a name that's split, or a word with nothing to refer to.
- In a class's body, an f-string above the class's own value means the variable outside, unless one loop
  in that body holds them both.
- An f-string below an import under a glossary word, in the same body, can't have that word until it may
  have been given a new value.

### Members and labels
- An argument's label, or a word after a dot, is spelled as the parameter or member that it belongs to.
  That's found by the name that's called, or by the member's owner, and `case A(x=1)` counts as `A.x`.
  If it isn't found, and the spelling depends on it, the program is refused. A member of a string, a
  collection or an import is never taken for the student's, where that's plain, as in `[].x`, `a.x`
  after `a = []`, or `math.x`. Nor is a label in a call of one.
- A program is refused if a special member, such as `__init__`, would have to be renamed.
- A base class is from outside the program unless it's `object` or plainly one of the program's classes.
  A class that inherits from an outside one, or is mixed with one, can't have a renamed method, and its
  `self.x` can't be told unless the program gives that class an `x`.
- A label is for an outside function if `a` in `a(x=1)` or `a.b(x=1)` means a built-in or an import at
  that place, whatever else the program calls `a`. Such a label takes Python's spelling, and so does one
  for an outside base's method. So a subclass of `Thread` may get `super().__init__(name=name_1)`.
- A label in a call through `super()` is for the next method that has such a parameter, in Python's
  order of bases, for the class and for each that inherits from it. If none of the program's has, it's
  an outside base's. It can't be told if an outside base may come first. A base that's a variable or an
  expression may be any class. One that's defined twice is the later, unless that may be skipped. A call
  of a class, or of a method whose owner can be told, is followed in the same way. There, the student's
  method is taken to win over an outside base's.
- A label can't follow its parameter's new spelling if what's called has no name, as in `fs[0](x=1)`, or
  is given the function as its first argument, as in `partial(f, x=1)`. The program is refused, even if
  the label would find another parameter. That goes for a class's field too.
- Where `format` is called directly on a quoted string, a label that one of its fields names isn't
  translated, in either direction, as in `"{akihta}".format(akihta=3)`. It gets no note, unless it's the
  glossary's word for a keyword. If it's a phrase or one of Python's keywords, the program has a syntax
  error.

### Explanations and hints
- `explain` reads the glossary and the program first, so a syntax error is reported even if there's no
  converted file. What comes before the traceback needn't be UTF-8.
- A traceback's message runs to the end of the report, less any blank lines there. Names are put back,
  and a hint is added, only on its first line. A traceback with no message counts as none.
- Only the steps in a file with the converted file's name count. Each but the last is shown as
  `note: called from here`, unless the next is at the same place. A step quotes its line if the two
  differ only in the spaces around them. Marks that begin inside a word count from the word's start.
- In a message, a name in single quotes or before `()` is written as the student has it in the part that
  Python marked, or else in the one way that the program has it.
- A message is left unchanged if its marked part has a `raise` anywhere, or if it comes from a `raise`
  in another file of the converted program's folder.
- A name that Python looked up stays as it is if it may have come from a string: the marked part has
  `getattr`, `eval`, `**keys` or the like, and doesn't ask for that name in code. In a library's
  `raise`, so does a name that the program has as a whole string.
- Spellings of a glossary word that differ only in their marks are one way to write it. If the marked
  part doesn't have the word, a message shows the program's first. The words in an f-string count only
  where Python's marks are inside that string.
- A word is near an entry if it equals one of the entry's words, with capitals and accents ignored. It's
  less near if it's one character off a word of three or more. The nearest entry wins, then a one-word
  entry, then the first that's listed.
- A syntax error from `check`, `to-python` or `explain` has its hint in a note, at the first word on its
  line that's near an entry for a keyword. A word that's itself an entry gets no hint, even where it
  stayed in Cree. For a hint, `True`, `False`, `None`, `match` and `case` are keywords, and a syllabic's
  dot isn't an accent. `to-cree` gives none.
