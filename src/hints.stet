// Finds the glossary's entry that a student may have meant by a word that it doesn't have.
import unicode
import ./glossary { Entry, Glossary }
import ./grammar
import ./python { Python }
import ./reading { Item }
import ./remarks { Refusal, Remark }

// A shorter word is one slip away from too many others.
const min_size_for_slip = 3

// The nearest of the entries that are wanted. A word that's an entry already has none.
pub fn nearest(word: Str, words: Glossary, is_wanted: fn(Entry) -> Bool) -> Entry? {
  claim if result is some(entry) { words.by_key.get(entry.key) == entry and is_wanted(entry) }

  if words.by_key.has(glossary.key_of(word)) { return none }

  typed = folded(word)
  var best: Candidate? = none
  for _, entry in words.by_key {
    if not is_wanted(entry) { continue }
    slips = slips_from(typed, entry) else continue
    rank = (slips, entry.is_phrase(), entry.line)
    if best is some(earlier) and earlier.rank <= rank { continue }
    best = Candidate { entry, rank }
  }

  best?.entry
}

data Candidate { entry: Entry, rank: (Int, Bool, Int) }

// The word without its capitals and accents.
fn folded(word: Str) -> List<Char> {
  unicode.nfkd(unicode.fold_simple(unicode.nfkc(word)))
    .char_list()
    .filter(c => unicode.category(c) != :nonspacing_mark)
}

// Returns 0 or 1 for the nearest of the entry's words, or none if none of them is near.
fn slips_from(typed: [Char], entry: Entry) -> Int? {
  parts = entry.key.split_in(glossary.joiners).map(part => folded(part))
  if parts.any(part => part == typed) { return 0 }
  if parts.any(part => part.size >= min_size_for_slip and is_one_slip(typed, part)) { return 1 }
  none
}

spec fn has_one_more(long: [Char], short: [Char]) -> Bool {
  long.size == short.size + 1
    and any at in 0..long.size { long[..at] == short[..at] and long[at + 1..] == short[at..] }
}

spec fn has_one_changed(a: [Char], b: [Char]) -> Bool {
  a.size == b.size and any at in 0..a.size {
    a[..at] == b[..at] and a[at] != b[at] and a[at + 1..] == b[at + 1..]
  }
}

// Whether one character was added, dropped or changed.
fn is_one_slip(typed: [Char], word: [Char]) -> Bool {
  claim result
    == (has_one_more(typed, word) or has_one_more(word, typed) or has_one_changed(typed, word))

  var at = 0
  while at < typed.size and at < word.size and typed[at] == word[at] { at += 1 }

  if typed.size > word.size { return typed[at + 1..] == word[at..] }
  if typed.size < word.size { return typed[at..] == word[at + 1..] }
  at < word.size and typed[at + 1..] == word[at + 1..]
}

// Follows a syntax error with a note, if a word on its line may be a misspelled keyword.
pub fn added_to(take refusal: Refusal, source: Str, words: Glossary) -> Refusal {
  if refusal.remarks.first() is some(error)
      and error.is_about_syntax
      and keyword_hint(source, error.offset, words) is some(note) {
    refusal.remarks.insert(1, note)
  }

  refusal
}

fn keyword_hint(source: Str, offset: Int, words: Glossary) -> Remark? {
  // **No word is invented.**
  claim if result is some(note) {
    any _, entry in words.by_key { note.message == "did you mean `{entry.spelling}`?" }
  }

  line = remarks.line_at(offset, remarks.lines_of(source))
  tokens = Python.tokens(source)
  was_reached = tokens.problem is none or tokens.items.any(token => token.end > line.start)

  // tokenize gives up before a line that's wrongly indented, so that one is read by itself.
  start = if was_reached { 0 } else { line.start }
  items = if was_reached {
    reading.items_of(source, tokens.items, words)
  } else {
    reading.items_of(line.text, Python.tokens(line.text).items, words)
  }

  for item in items {
    at = start + item.start
    if at < line.start { continue }
    if at >= line.start + line.text.size or opens_unclosed_string(item) { break }
    if item.kind != :word or item.meaning is not none { continue }
    if nearest(item.text, words, is_for_keyword) is some(entry) {
      return remarks.note(at, "did you mean `{entry.spelling}`?")
    }
  }

  none
}

// tokenize reads the rest of such a string as if it were code.
fn opens_unclosed_string(item: Item) -> Bool { item.kind == :other and item.text is "'" | "\"" }

fn is_for_keyword(entry: Entry) -> Bool {
  grammar.is_keyword(entry.python) or entry.python is "match" | "case"
}
