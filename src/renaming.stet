// Gives a student's name a number, so that it differs from every other word.
import unicode
import ./glossary { Glossary }
import ./remarks { Remark }

pub type Renamer { taken: Set<Text>, chosen: Map<Text, Text> = Map() }

// Words in strings are taken too, since an f-string may have names in it.
pub fn Renamer.new(source: Str, words: Glossary) -> Renamer {
  var taken = words.words()
  for word in unicode.split_where(unicode.nfkc(source), is_separator) {
    if word.has('_') { taken.add(word) }
  }

  for _, entry in words.by_key { taken.add(entry.python) }
  Renamer { taken }
}

fn is_separator(c: Char) -> Bool {
  c == '\u{feff}' or (Int(c) < 128 and c is not 'a'..='z' | 'A'..='Z' | '0'..='9' | '_')
}

// Always gives a name the same replacement, and notes it the first time.
pub fn Renamer.rename(
  edit self,
  name: Str,
  offset: Int,
  reason: Str,
  edit notes: List<Remark>,
) -> Text {
  if @chosen.get(name) is some(earlier) { return earlier }

  var number = 1
  while @taken.has(numbered(name, number)) { number += 1 }
  fresh = numbered(name, number)
  @taken.add(fresh)
  @chosen[name] = fresh
  notes.push(remarks.note(offset, "your name `{name}` is written as `{fresh}`, since {reason}"))
  fresh
}

fn numbered(name: Str, number: Int) -> Text { "{name}_{number}" }
