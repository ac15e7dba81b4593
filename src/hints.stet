// Finds the glossary's entry that a student may have meant by a word that it doesn't have.
import unicode
import ./glossary { Entry, Glossary }

// A shorter word is one slip away from too many others.
const min_size_for_slip = 3

// The nearest of the entries that are wanted. A word that's an entry already has none.
pub fn nearest(word: Str, words: Glossary, is_wanted: fn(Entry) -> Bool) -> Entry? {
  if words.by_key.has(glossary.key_of(word)) { return none }

  typed = folded(word)
  var best: Candidate? = none
  for _, entry in words.by_key {
    if not is_wanted(entry) { continue }
    slips = slips_from(typed, entry) else continue
    rank = (slips, entry.is_phrase(), entry.line)
    if best is some(earlier) and earlier.rank <= rank { continue }
    best = Candidate { entry, rank }
  }

  best?.entry
}

data Candidate { entry: Entry, rank: (Int, Bool, Int) }

// The word without its capitals and accents.
fn folded(word: Str) -> List<Char> {
  unicode.nfkd(unicode.fold_simple(unicode.nfkc(word)))
    .char_list()
    .filter(c => unicode.category(c) != :nonspacing_mark)
}

// Returns 0 or 1 for the nearest of the entry's words, or none if none of them is near.
fn slips_from(typed: [Char], entry: Entry) -> Int? {
  parts = entry.key.split_in(glossary.joiners).map(part => folded(part))
  if parts.any(part => part == typed) { return 0 }
  if parts.any(part => part.size >= min_size_for_slip and is_one_slip(typed, part)) { return 1 }
  none
}

// Whether one character was added, dropped or changed.
fn is_one_slip(typed: [Char], word: [Char]) -> Bool {
  var at = 0
  while at < typed.size and at < word.size and typed[at] == word[at] { at += 1 }

  if typed.size > word.size { return typed[at + 1..] == word[at..] }
  if typed.size < word.size { return typed[at..] == word[at + 1..] }
  at < word.size and typed[at + 1..] == word[at + 1..]
}
