// Refuses programs that Python would accept, but that wouldn't do what the student meant.
import ./glossary { Glossary }
import ./names { Names }
import ./reading { Item }
import ./remarks

// A glossary word between an f-string's braces isn't translated, so Python wouldn't know it.
pub fn check_strings(names: Names, items: [Item], words: Glossary) {
  parts = words.words()
  for use in names.all {
    name = use.mention.name
    is_cree = words.by_key.has(name) or (use.mention.role == :variable and parts.has(name))
    if use.mention.in_string and is_cree and not names.is_own(use) {
      fail remarks.refusal(
        items[use.item].start,
        "strings are never translated, so Python wouldn't know `{name}` in this one. Work out the "
          + "value before the string, under a name of your own",
      )
    }
  }
}

// If `kîkway` is the student's variable, `namôya kîkway` may be the phrase, or `not kîkway`.
pub fn check_phrases(names: Names, items: [Item], words: Glossary) {
  variables = names.own_variable_names()
  for index, item in items {
    if item.tokens == 1 { continue }
    key = glossary.key_of(item.text)
    follows_dot = items.get(index - 1)?.text == "."
    own = key.split_in(glossary.joiners)
      .filter(word => variables.has(word) or (follows_dot and names.has_own_member(word)))

    name = own.first() else continue
    if is_made_of(key, piece => own.has(piece) or (piece != key and words.by_key.has(piece))) {
      fail remarks.refusal(
        item.start,
        "`{item.text}` could be `{item.python()}`, or could have your name `{name}` in it. Choose "
          + "another name",
      )
    }
  }
}

// Whether the key can be cut, between its words, into pieces that all pass the test.
fn is_made_of(key: Str, is_piece: fn(Str) -> Bool) -> Bool {
  var starts: List<Int> = [0]
  for end, byte in key.bytes {
    if glossary.joiners.has(byte) and starts.any(start => is_piece(key[start..end])) {
      starts.push(end + 1)
    }
  }

  starts.any(start => is_piece(key[start..]))
}
