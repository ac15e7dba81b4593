// Finds phrases that could also be read as shorter entries. If `namôya` is `not` and `tâpwê` is
// `True`, then `namôya tâpwê` can't be `False` too, since it's also how `not True` is written.
import ./glossary { Entry, Glossary }
import ./grammar

// Entries that spell out the phrase's key as far as `end`.
data Attempt { end: Int, entries: List<Entry> }

// Returns two or more entries that Python allows side by side, and that begin with the phrase's
// words when they're written out. The last may run on past the phrase's end.
pub fn other_reading(phrase: Entry, words: Glossary) -> List<Entry>? {
  var attempts = List<Attempt>(), tried = Set<(Int, Text)>()
  for end, byte in phrase.key.bytes {
    if glossary.joiners.has(byte) and words.by_key.get(phrase.key[..end]) is some(first) {
      attempts.push(Attempt { end, entries: [first] })
    }
  }

  while attempts.pop() is some(attempt) {
    previous = attempt.entries[attempt.entries.size - 1]
    rest = phrase.key[attempt.end + 1..]
    for _, next in words.by_key {
      finishes = next.key == rest or continues(next.key, rest)
      if not finishes and not continues(rest, next.key) { continue }
      if not can_join(previous, phrase.key[attempt.end], next) { continue }

      entries = attempt.entries + [next]
      if finishes { return entries }
      end = attempt.end + 1 + next.key.size
      if not tried.has((end, next.key)) {
        tried.add((end, next.key))
        attempts.push(Attempt { end, entries })
      }
    }
  }

  none
}

// Whether `key` has all the words of `start`, and then more.
fn continues(key: Str, start: Str) -> Bool {
  key.size > start.size and glossary.joiners.has(key[start.size]) and key.starts_with(start)
}

fn can_join(first: Entry, joiner: u8, second: Entry) -> Bool {
  if joiner == '-' { return grammar.can_follow_minus(first.python, second.python) }
  grammar.can_follow(first.python, second.python)
}
