// Reads the teachers' file, whose lines look like `mâka kîspin = elif`.
import unicode
import ./glossary { Conflict, Entry, Glossary }
import ./grammar
import ./phrases
import ./python { Python }
import ./remarks { Refusal, Remark }

type BadLine { message: Text }

// Fails with a remark for every line that's wrong, so that teachers can mend them all at once.
pub fn read(text: Str) -> Glossary {
  lines = remarks.lines_of(text)
  var words = Glossary.new(), problems = List<Remark>()
  for index, line in lines {
    content = unicode.trim(line.text.cut('#').0)
    if content.is_empty() { continue }
    add_entry(edit words, parse_entry(content, index + 1)) catch BadLine(bad) {
      problems.push(remarks.error(line.start, bad.message))
    }
  }

  builtins = Set.of(Python.builtin_names())
  for _, entry in words.by_key {
    if ambiguity_of(entry, words, builtins) is some(message) {
      problems.push(remarks.error(lines[entry.line - 1].start, message))
    }
  }

  if not problems.is_empty() {
    fail Refusal { remarks: problems.sorted_by(each => each.offset) }
  }

  words
}

fn parse_entry(content: Str, line: Int) -> Entry {
  (left, some(right)) = content.cut('=')
    else fail BadLine { message: "expected a Cree word or phrase, then =, then a Python word" }

  spelling = unicode.trim(left)
  meaning = unicode.trim(right)
  check_spelling(spelling)
  if not Python.is_name(meaning) {
    fail BadLine { message: "expected one Python keyword or name after =" }
  }

  Entry { spelling, key: glossary.key_of(spelling), python: unicode.nfkc(meaning), line }
}

fn check_spelling(spelling: Str) {
  if spelling.is_empty() {
    fail BadLine { message: "expected a Cree word or phrase before =" }
  }

  if spelling.contains("'") or spelling.contains("’") {
    fail BadLine { message: "Python can't have an apostrophe in a word, but allows ʼ (U+02BC)" }
  }

  for hyphenated in unicode.words(spelling) {
    for word in hyphenated.split('-') {
      if word.is_empty() { fail BadLine { message: "a hyphen has to join two words" } }
      if not Python.is_name(word) {
        fail BadLine { message: "Python can't read `{word}` as one word" }
      }
    }
  }
}

fn add_entry(edit words: Glossary, entry: Entry) {
  // A line that only repeats an earlier one does no harm.
  if words.by_key.get(entry.key) is some(earlier) and earlier.python == entry.python { return }

  words.add(entry) catch conflict {
    fail BadLine {
      message: match conflict {
        :two_meanings(earlier) =>
          "`{entry.spelling}` already stands for `{earlier.python}`, on line {earlier.line}"
        :two_words(earlier) =>
          "`{entry.python}` already has the word `{earlier.spelling}`, on line {earlier.line}"
      },
    }
  }
}

fn ambiguity_of(entry: Entry, words: Glossary, builtins: Set<Text>) -> Text? {
  for word in entry.key.split_in(glossary.joiners) {
    is_reserved = grammar.is_keyword(word) or grammar.is_soft_keyword(word)
    if is_reserved or builtins.has(word) or words.translates(word) {
      return "`{word}` is also a Python word"
    }
  }

  reading = try phrases.other_reading(entry, words)
  parts = reading.map(part => "`{part.spelling}` (`{part.python}`, line {part.line})")
  "`{entry.spelling}` could also be read as {parts.join(" and then ")}"
}
