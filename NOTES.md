# Notes

## Open questions
- **Is the code between an f-string's braces part of the string?** The spec says that strings are
  never translated, so it's taken to be. A program that would need a change there is refused, with
  the place, since it would otherwise go wrong when it runs.
- **Which spellings count as one word?** That's the community's decision, so the command joins only
  those that Python joins (Unicode's NFKC). `â` and `ā` differ, and so do capitals and small letters.

## Rules that must always hold
1. Converting my program, and converting it back with its saved map, gives me my exact text.
2. My strings and comments are never translated.
3. A glossary that could be read in two ways is refused.
4. The command never invents a Cree word. Each one that it writes comes from the glossary.
5. My own names never get mixed up with the glossary's words, or with Python's.
6. An error points to the place in the text that I wrote.
7. The command never writes over the files that it was given to read.
