// Finds phrases that could also be read as shorter entries. If `namôya` is `not` and `tâpwê` is
// `True`, then `namôya tâpwê` can't be `False` too, since it's also how `not True` is written.
import ./glossary { Entry, Glossary }
import ./grammar

// Entries that spell out the phrase's key as far as `end`.
data Attempt { end: Int, entries: List<Entry> }

// Whether the phrase's words are also how a run of two or more entries begins, where Python allows
// each of those after the one before it.
pub spec fn has_other_reading(phrase: Entry, words: Glossary) -> Bool {
  any _, first in words.by_key {
    goes_on(phrase.key, first.key) and reads_on(phrase.key, first.key.size, first, words)
  }
}

// Whether further entries can spell out the rest of the key, after `previous` has ended at `end`.
spec fn reads_on(key: [u8], end: Int, previous: Entry, words: Glossary) -> Bool {
  decreases key.size - end

  if not (0 <= end < key.size) { return false }
  rest = key[end + 1..]
  any _, next in words.by_key {
    can_join(previous, key[end], next)
      and (next.key == rest
        or goes_on(next.key, rest)
        or (goes_on(rest, next.key) and reads_on(key, end + 1 + next.key.size, next, words)))
  }
}

spec fn goes_on(key: [u8], start: [u8]) -> Bool {
  key.size > start.size and key[..start.size] == start and key[start.size] is ' ' | '-'
}

spec fn Attempt.can_finish(self, key: [u8], words: Glossary) -> Bool {
  @entries.last() is some(previous) and reads_on(key, @end, previous, words)
}

// Whether one of the attempts that have got at least as far as `end` can be finished.
spec fn is_pending(attempts: [Attempt], end: Int, key: [u8], words: Glossary) -> Bool {
  any attempt in attempts { attempt.end >= end and attempt.can_finish(key, words) }
}

// Returns two or more entries that Python allows side by side, and that begin with the phrase's
// words when they're written out. The last may run on past the phrase's end.
pub fn other_reading(phrase: Entry, words: Glossary) -> List<Entry>? {
  claim (result is not none) == has_other_reading(phrase, words)

  var attempts = first_attempts(phrase, words), tried = Set<(Int, Text)>()
  while attempts.pop() is some(attempt) {
    invariant has_other_reading(phrase, words) == is_pending(attempts, 0, phrase.key, words)
    invariant every each in attempts { each.end >= 0 }
    invariant are_pending(tried, attempts, phrase.key, words)
    invariant every each in attempts {
      if each.can_finish(phrase.key, words) { has_other_reading(phrase, words) }
    }

    previous = attempt.entries[attempt.entries.size - 1]
    rest = phrase.key[attempt.end + 1..]
    for _, next in words.by_key {
      invariant every each in attempts { each.end >= 0 }
      invariant every each in attempts {
        if each.can_finish(phrase.key, words) { has_other_reading(phrase, words) }
      }

      invariant if has_other_reading(phrase, words) {
        is_pending(attempts, 0, phrase.key, words) or attempt.can_finish(phrase.key, words)
      }

      invariant every (end, key) in tried {
        if words.by_key.get(key) is some(entry) and reads_on(phrase.key, end, entry, words) {
          is_pending(attempts, end, phrase.key, words)
            or (attempt.end >= end and attempt.can_finish(phrase.key, words))
        }
      }

      invariant every key, entry in words.by_key {
        if not _rest.has(key) and can_join(previous, phrase.key[attempt.end], entry) {
          entry.key != rest
            and not goes_on(entry.key, rest)
            and if goes_on(rest, entry.key) {
              tried.has((attempt.end + 1 + entry.key.size, entry.key))
            }
        }
      }

      finishes = next.key == rest or continues(next.key, rest)
      if not finishes and not continues(rest, next.key) { continue }
      if not can_join(previous, phrase.key[attempt.end], next) { continue }

      entries = attempt.entries + [next]
      if finishes { return entries }
      end = attempt.end + 1 + next.key.size
      if not tried.has((end, next.key)) {
        tried.add((end, next.key))
        attempts.push(Attempt { end, entries })
      }
    }

    // If this attempt could be finished, one that has got further now stands in for it.
    prove if attempt.can_finish(phrase.key, words) {
      is_pending(attempts, attempt.end + 1, phrase.key, words)
    }
  }

  none
}

// Whether nothing is lost by not trying these places and entries again.
spec fn are_pending(
  tried: Set<(Int, Text)>,
  attempts: [Attempt],
  phrase: [u8],
  words: Glossary,
) -> Bool {
  every (end, key) in tried {
    if words.by_key.get(key) is some(entry) and reads_on(phrase, end, entry, words) {
      is_pending(attempts, end, phrase, words)
    }
  }
}

fn first_attempts(phrase: Entry, words: Glossary) -> List<Attempt> {
  claim has_other_reading(phrase, words) == is_pending(result, 0, phrase.key, words)
  claim every each in result { each.end >= 0 }

  var attempts = List<Attempt>()
  for end, byte in phrase.key.bytes {
    invariant every each in attempts {
      if each.can_finish(phrase.key, words) { has_other_reading(phrase, words) }
    }

    invariant every _, first in words.by_key {
      if first.key.size < end
          and goes_on(phrase.key, first.key)
          and reads_on(phrase.key, first.key.size, first, words) {
        is_pending(attempts, 0, phrase.key, words)
      }
    }

    if glossary.joiners.has(byte) and words.by_key.get(phrase.key[..end]) is some(first) {
      attempts.push(Attempt { end, entries: [first] })
    }
  }

  attempts
}

// Whether `key` has all the words of `start`, and then more.
fn continues(key: Str, start: Str) -> Bool {
  claim result == goes_on(key, start)

  key.size > start.size and glossary.joiners.has(key[start.size]) and key.starts_with(start)
}

fn can_join(first: Entry, joiner: u8, second: Entry) -> Bool {
  if joiner == '-' { return grammar.can_follow_minus(first.python, second.python) }
  grammar.can_follow(first.python, second.python)
}
