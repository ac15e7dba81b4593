// A community's words for Python's. This is the only source of the Cree that the command writes.
import unicode

pub type Script = syllabics | roman

pub data Entry {
  spelling: Text,  // as the teachers wrote it
  key: Text,       // see `key_of`
  python: Text,
  line: Int,
}

pub fn Entry.script(self) -> Script {
  if @key.char_list().any(is_syllabic) { :syllabics } else { :roman }
}

pub fn Entry.is_phrase(self) -> Bool { @key.find_in(joiners) is not none }

fn is_syllabic(c: Char) -> Bool {
  c is '\u{1400}'..='\u{167f}' | '\u{18b0}'..='\u{18ff}' | '\u{11ab0}'..='\u{11abf}'
}

// A spelling is an entry's if their keys are the same. A key has one space or one hyphen between
// its words.
pub fn key_of(spelling: Str) -> Text {
  unicode.words(spelling).map(word => key_of_word(word)).join(" ")
}

const circumflex = '\u{302}'
const macron = '\u{304}'

// The word in NFKC, as Python compares names, with a circumflex for each long vowel's macron.
pub fn key_of_word(word: Str) -> Text {
  if word.is_ascii() { return word }

  var key = "", is_on_vowel = false
  for c in unicode.nfkd(word).chars {
    key.push_char(if c == macron and is_on_vowel { circumflex } else { c })
    if unicode.category(c) != :nonspacing_mark {
      is_on_vowel = c.lower_ascii() is 'a' | 'e' | 'i' | 'o'
    }
  }

  unicode.nfc(key)
}

// The words of a spelling's key, but with the marks that the spelling has.
pub fn typed_words(spelling: Str) -> List<Text> {
  unicode.words(spelling)
    .flat_map(word => unicode.nfkc(word).split_in(joiners).map(part => "{part}"))
}

pub const joiners = ascii_set(" -")

pub type Glossary {
  pub readonly by_key: Map<Text, Entry> = Map(),
  by_python: Map<Text, List<Entry>> = Map(),
}
  // Whatever is written for a Python word is an entry, and is read as that same word.
  claim every python, entries in @by_python {
    every entry in entries { entry.python == python and @by_key.get(entry.key) == entry }
  }
  // Every entry is under its own key, and can be found from its Python word.
  claim every key, entry in @by_key {
    entry.key == key and @by_python.get(entry.python) is some(entries) and entries.has(entry)
  }

pub type Conflict = two_meanings(Entry) | two_words(Entry)

pub fn Glossary.new() -> Glossary {
  claim result.by_key.is_empty()

  Glossary {}
}

// Fails with the earlier entry if the new one is spelled like it, or is a second word in the same
// script for the same Python word.
pub fn Glossary.add(edit self, entry: Entry) {
  claim fails == old (@by_key.has(entry.key) or @rival_of(entry) is not none)
  claim if fails { identical(self, old self) } else { @by_key.get(entry.key) == entry }
  claim every key: Text {
    if key != entry.key { @by_key.get(key) == old @by_key.get(key) }
  }

  if @by_key.get(entry.key) is some(earlier) { fail Conflict.two_meanings(earlier) }
  if @rival_of(entry) is some(earlier) { fail Conflict.two_words(earlier) }
  @by_key[entry.key] = entry
  @by_python.get_or_insert(entry.python, []).push(entry)
}

fn Glossary.rival_of(self, entry: Entry) -> read Entry? {
  entries = try @by_python.get(entry.python)
  entries.first_where(other => other.script() == entry.script())
}

// The entry in the preferred script if there is one, and otherwise the first that's listed.
pub fn Glossary.entry_for(self, python: Str, preferred: Script?) -> read Entry? {
  claim if result is some(entry) { entry.python == python and @by_key.get(entry.key) == entry }
  claim if result is none {
    every _, entry in @by_key { entry.python != python }
  }

  entries = try @by_python.get(python)
  entries.first_where(entry => entry.script() == preferred) else entries.first()
}

// The keys that the entries' Python words would be looked up by.
pub fn Glossary.python_keys(self) -> Set<Text> {
  claim every _, entry in @by_key { result.has(key_of_word(entry.python)) }

  Set.of(@by_python.keys().map(python => key_of_word(python)))
}

pub fn Glossary.is_same_entry(self, spelling: Str, other: Str) -> Bool {
  key = key_of(spelling)
  @by_key.has(key) and key_of(other) == key
}

// One spelling for a name that's an entry, whichever marks it has. Any other name is unchanged.
pub fn Glossary.common_spelling(self, name: Str) -> Text {
  key = key_of_word(name)
  if @by_key.has(key) { key } else { name }
}

// Every single word of every entry.
pub fn Glossary.words(self) -> Set<Text> {
  var words = Set<Text>()
  for key, _ in @by_key {
    for word in key.split_in(joiners) { words.add(word) }
  }

  words
}
