// Reads the teachers' file, whose lines look like `mâka kîspin = elif`.
import unicode
import ./glossary { Conflict, Entry, Glossary }
import ./grammar
import ./phrases
import ./python { Python }
import ./remarks { Line, Refusal, Remark }

type BadLine { message: Text }

// Whether the line, less its comment, is that Cree, then `=`, and then that Python word.
spec fn says(line: Str, spelling: [u8], python: [u8]) -> Bool {
  (left, some(right)) = unicode.trim(line.cut('#').0).cut('=') else return false
  unicode.trim(left) == spelling and unicode.nfkc(unicode.trim(right)) == python
}

// Whether the line has only a comment, or else the glossary gives its Cree the meaning that it
// does.
spec fn is_obeyed(line: Str, words: Glossary) -> Bool {
  content = unicode.trim(line.cut('#').0)
  (left, some(right)) = content.cut('=') else return content.is_empty()
  words.by_key.get(glossary.key_of(unicode.trim(left))) is some(entry)
    and entry.python == unicode.nfkc(unicode.trim(right))
}

// Whether each entry is on the line that it names, just as the teachers spelled it.
spec fn comes_from(words: Glossary, lines: [Line]) -> Bool {
  every _, entry in words.by_key {
    lines.get(entry.line - 1) is some(line) and says(line.text, entry.spelling, entry.python)
  }
}

spec fn is_unambiguous(entry: Entry, words: Glossary) -> Bool {
  not phrases.has_other_reading(entry, words)
    and every word in entry.key.split_in(glossary.joiners) {
      not grammar.is_keyword(word)
        and every _, other in words.by_key { glossary.key_of_word(other.python) != word }
    }
}

// Fails with a remark for every line that's wrong, so that teachers can mend them all at once.
pub fn read(text: Str) -> Glossary {
  // **The glossary is the file's.** Every line is obeyed, so no two give one spelling different
  // meanings, and there's no entry but those.
  claim if succeeds {
    every line in remarks.lines_of(text) { is_obeyed(line.text, result) }
  }

  claim if succeeds { comes_from(result, remarks.lines_of(text)) }

  // **It can be read in only one way.** No phrase is also a run of entries, and no Cree word is a
  // keyword or the Python word of an entry.
  claim if succeeds {
    every _, entry in result.by_key { is_unambiguous(entry, result) }
  }

  lines = remarks.lines_of(text)
  var words = Glossary.new(), problems = List<Remark>()
  for index, line in lines {
    invariant if problems.is_empty() {
      every each in lines[..index] { is_obeyed(each.text, words) }
    }

    invariant comes_from(words, lines)

    content = unicode.trim(line.text.cut('#').0)
    if content.is_empty() { continue }
    add_entry(edit words, parse_entry(content, index + 1)) catch BadLine(bad) {
      problems.push(remarks.error(line.start, bad.message))
    }
  }

  python_names = words.python_keys().union(Set.of(Python.builtin_names()))
  for _, entry in words.by_key {
    invariant if problems.is_empty() {
      (every line in lines { is_obeyed(line.text, words) })
        and every key, each in words.by_key { _rest.has(key) or is_unambiguous(each, words) }
    }

    if ambiguity_of(entry, words, python_names) is some(message) {
      problems.push(remarks.error(lines[entry.line - 1].start, message))
    }
  }

  if not problems.is_empty() {
    fail Refusal { remarks: problems.sorted_by(each => each.offset) }
  }

  words
}

fn parse_entry(content: Str, line: Int) -> Entry {
  claim if succeeds {
    content.cut('=') is (left, some(right))
      and result.line == line
      and result.spelling == unicode.trim(left)
      and result.key == glossary.key_of(unicode.trim(left))
      and result.python == unicode.nfkc(unicode.trim(right))
  }

  (left, some(right)) = content.cut('=')
    else fail BadLine { message: "expected a Cree word or phrase, then =, then a Python word" }

  spelling = unicode.trim(left)
  meaning = unicode.trim(right)
  check_spelling(spelling)
  if not Python.is_name(meaning) {
    fail BadLine { message: "expected one Python keyword or name after =" }
  }

  Entry { spelling, key: glossary.key_of(spelling), python: unicode.nfkc(meaning), line }
}

fn check_spelling(spelling: Str) {
  if spelling.is_empty() {
    fail BadLine { message: "expected a Cree word or phrase before =" }
  }

  if spelling.contains("'") or spelling.contains("’") {
    fail BadLine { message: "Python can't have an apostrophe in a word, but allows ʼ (U+02BC)" }
  }

  for hyphenated in unicode.words(spelling) {
    for word in hyphenated.split('-') {
      if word.is_empty() { fail BadLine { message: "a hyphen has to join two words" } }
      if not Python.is_name(word) {
        fail BadLine { message: "Python can't read `{word}` as one word" }
      }
    }
  }
}

fn add_entry(edit words: Glossary, entry: Entry) {
  claim if succeeds {
    words.by_key.get(entry.key) is some(kept) and kept.python == entry.python
  }

  claim every key, earlier in old words.by_key { words.by_key.get(key) == earlier }
  claim every key, kept in words.by_key { kept == entry or (old words).by_key.get(key) == kept }

  // A line that only repeats an earlier one does no harm.
  if words.by_key.get(entry.key) is some(earlier) and earlier.python == entry.python { return }

  words.add(entry) catch conflict {
    fail BadLine {
      message: match conflict {
        :two_meanings(earlier) =>
          "`{entry.spelling}` already stands for `{earlier.python}`, on line {earlier.line}"
        :two_words(earlier) =>
          "`{entry.python}` already has the word `{earlier.spelling}`, on line {earlier.line}"
      },
    }
  }
}

fn ambiguity_of(entry: Entry, words: Glossary, python_names: Set<Text>) -> Text? {
  proved require every _, other in words.by_key {
    python_names.has(glossary.key_of_word(other.python))
  }

  claim if result is none { is_unambiguous(entry, words) }

  for index, word in entry.key.split_in(glossary.joiners).list() {
    is_reserved = grammar.is_keyword(word) or grammar.is_soft_keyword(word)
    if is_reserved or python_names.has(word) {
      return "`{glossary.typed_words(entry.spelling)[index]}` is also a Python word"
    }
  }

  reading = try phrases.other_reading(entry, words)
  parts = reading.map(part => "`{part.spelling}` (`{part.python}`, line {part.line})")
  "`{entry.spelling}` could also be read as {parts.join(" and then ")}"
}
