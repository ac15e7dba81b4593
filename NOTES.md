# Notes

## Open questions
- **Is the code between an f-string's braces part of the string?** The spec says that strings are
  never translated, so it's taken to be. A program that would need a change there is refused, with
  the place, since it would otherwise go wrong when it runs.
- **Which spellings count as one word?** That's the community's decision, so the command joins only
  those that Python joins (Unicode's NFKC). `â` and `ā` differ, and so do capitals and small letters.

## Rules that must always hold
1. Converting my program, and converting it back with its saved map, gives me my exact text.
2. My strings and comments are never translated.
3. A glossary that could be read in two ways is refused.
4. The command never invents a Cree word. Each one that it writes comes from the glossary.
5. My own names never get mixed up with the glossary's words, or with Python's.
6. An error points to the place in the text that I wrote.
7. The command never writes over the files that it was given to read.

## Other rules
- Files are UTF-8. A byte-order mark and the kind of line ends are kept. A Python version whose
  coding comment would change how its text is read is refused.
- A glossary word has to be one that Python allows in a name, so `'` and `᙮` are refused. `ʼ`
  (U+02BC) is allowed. A glossary line that only repeats another is ignored.
- The longest phrase wins. Its words are on one line, with any spaces between them, including the
  narrow no-break space. A hyphen in an entry matches only a hyphen with no spaces around it.
- A phrase may be made of other entries if Python never has those side by side, such as `else if`.
- `to-cree` writes the first entry that's listed for a word, unless `--script` names a script that
  has one. A word with no entry stays in Python.
- Words after a dot are translated too, so a glossary can name methods.
- A glossary word and its Python word are one name, unless the student gives the Python spelling a
  value where the glossary word would see it, or one class defines both. Then the Python spelling
  is renamed, wherever it refers to the student's value.
- A glossary word that's given a value and never called stays in Cree, if it's in an f-string or
  would hide a built-in or imported name that the program writes in Python.
- A keyword in either language that's given a value is the student's name throughout, except where
  it plainly begins its own statement. `True`, `False` and `None` are never names.
- A phrase that could also be read as the student's own variables is refused.
- `to-cree` refuses a name that's a whole entry but comes from outside the program, such as an import.
- Names that a program looks up by a string, as with `getattr` or `eval`, aren't followed.
- Only a program's first error is reported, in Python's English, and nothing is written. A column
  counts characters as a reader sees them.
- An existing output or map is replaced. The map is written first.
