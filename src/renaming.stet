// Gives a student's name a number, so that it differs from every other word.
import unicode
import ./glossary { Glossary }
import ./remarks { Remark }

// Whether `fresh` is the name, an underscore and some digits.
pub spec fn is_numbered(fresh: [u8], name: [u8]) -> Bool {
  fresh.size > name.size + 1
    and fresh[..name.size] == name
    and fresh[name.size] == '_'
    and every i in name.size + 1..fresh.size { '0' <= fresh[i] <= '9' }
}

pub proof fn two_names_never_get_the_same_one(fresh: [u8], name: [u8], other: [u8]) {
  claim if is_numbered(fresh, name) and is_numbered(fresh, other) { name == other }
}

// Whether the word is nowhere in the program, as Python compares names, and nowhere in the
// glossary, with either mark. That includes the program's strings, since an f-string may have names
// in it.
pub spec fn is_unused(word: Str, source: Str, words: Glossary) -> Bool {
  not has_word(unicode.nfkc(source.trim_prefix("\u{feff}")), word)
    and every key, entry in words.by_key {
      not has_word(key, glossary.key_of_word(word)) and entry.python != word
    }
}

spec fn has_word(text: [u8], word: [u8]) -> Bool {
  any start in 0..=text.size - word.size {
    is_word_at(text, start, start + word.size) and text[start..start + word.size] == word
  }
}

spec fn is_word_at(text: [u8], start: Int, end: Int) -> Bool {
  0 <= start <= end <= text.size
    and (start == 0 or not may_be_in_name(text[start - 1]))
    and (end == text.size or not may_be_in_name(text[end]))
    and every i in start..end { may_be_in_name(text[i]) }
}

spec fn may_be_in_name(byte: u8) -> Bool {
  byte >= 128 or byte is 'a'..='z' | 'A'..='Z' | '0'..='9' | '_'
}

// A new name has an underscore, so `names` needs only those that have one. `keys` has every word of
// the glossary's keys.
pub type Taken { names: Set<Text>, keys: Set<Text> }

pub fn Taken.has(self, word: Str) -> Bool {
  @names.has(word) or @keys.has(glossary.key_of_word(word))
}

pub type Renamer { pub readonly taken: Taken, chosen: Map<Text, Text> = Map() }
  claim every name, fresh in @chosen { is_numbered(fresh, name) and not @taken.has(fresh) }

// Whether any word that it could choose is unused.
pub spec fn Renamer.avoids(self, source: Str, words: Glossary) -> Bool {
  every word: Text {
    if word.has('_') and not @taken.has(word) { is_unused(word, source, words) }
  }
}

pub fn Renamer.new(source: Str, words: Glossary) -> Renamer {
  claim result.avoids(source, words)

  var names = Set<Text>(), keys = Set<Text>()
  text = unicode.nfkc(source.trim_prefix("\u{feff}"))
  add_words(edit names, text, :with_underscore)
  for key, entry in words.by_key {
    invariant has_words_of(names, text, :with_underscore)
    invariant every done, each in words.by_key {
      _rest.has(done) or (has_words_of(keys, done, :every_word) and names.has(each.python))
    }

    add_words(edit keys, key, :every_word)
    names.add(entry.python)
  }

  Renamer { taken: Taken { names, keys } }
}

type Wanted = every_word | with_underscore

fn Wanted.includes(self, word: [u8]) -> Bool { self == :every_word or word.has('_') }

spec fn has_words_of(taken: Set<Text>, text: [u8], wanted: Wanted) -> Bool {
  every word: Text {
    if wanted.includes(word) and has_word(text, word) { taken.has(word) }
  }
}

fn add_words(edit taken: Set<Text>, text: Str, wanted: Wanted) {
  claim every word in old taken { taken.has(word) }
  claim has_words_of(taken, text, wanted)

  var start = 0
  for end in 0..text.size + 1 {
    invariant start == 0 or start > text.size or not may_be_in_name(text[start - 1])
    invariant every i in start..end { i < text.size and may_be_in_name(text[i]) }
    invariant every word: Text {
      every at in 0..end - word.size {
        if wanted.includes(word)
            and is_word_at(text, at, at + word.size)
            and text[at..at + word.size] == word {
          taken.has(word)
        }
      }
    }

    if end < text.size and not separators.has(text[end]) { continue }
    word = text[start..end]
    if wanted.includes(word) { taken.add(word) }
    start = end + 1
  }
}

const separators = ascii_set_where(c => c is not 'a'..='z' | 'A'..='Z' | '0'..='9' | '_')

// Notes the replacement the first time that it's given.
pub fn Renamer.rename(
  edit self,
  name: Str,
  offset: Int,
  reason: Str,
  edit notes: List<Remark>,
) -> Text {
  claim is_numbered(result, name) and not @taken.has(result)
  claim identical(@taken, old @taken)

  // A name always gets the same replacement.
  claim @chosen.get(name) == result
  claim every other, fresh in old @chosen { @chosen.get(other) == fresh }

  if @chosen.get(name) is some(earlier) { return earlier }

  var number = 1
  while @taken.has(numbered(name, number)) { number += 1 }
  fresh = numbered(name, number)
  @chosen[name] = fresh
  notes.push(remarks.note(offset, "your name `{name}` is written as `{fresh}`, since {reason}"))
  fresh
}

fn numbered(name: Str, number: Int) -> Text {
  claim if number >= 0 { is_numbered(result, name) }

  "{name}_{number}"
}
