// Refuses programs that Python would accept, but that wouldn't do what the student meant.
import ./glossary { Glossary }
import ./name_uses { Use }
import ./names { Names }
import ./reading { Item }
import ./remarks { Refusal }
import ./shown_words { Miss }

// A glossary word between an f-string's braces isn't translated, so Python wouldn't know it. A miss
// of a variable in another spelling isn't enough here, since there may be a plainer reason.
pub fn check_strings(names: Names, items: [Item], missed: [Miss], words: Glossary) {
  parts = words.words()
  unknown = names.all.filter(use => {
    if not use.mention.in_string { return false }
    key = glossary.key_of_word(use.as_typed(items))
    is_cree = words.by_key.has(key) or (use.mention.role == :variable and parts.has(key))
    is_still_pythons = words.by_key.get(key) is some(entry)
      and names.variables.may_be_outside(entry.python)
      and names.variables.is_above_its_values(use)
    is_still_pythons or (is_cree and not names.is_own(use))
  })

  first = (unknown + missed.map(miss => miss.use)).min_by(use => use.item) else return
  if not unknown.is_empty() or missed.any(miss => miss.is_spelled_alike) {
    fail unknown_in_string(first, items)
  }
}

pub fn unknown_in_string(use: Use, items: [Item]) -> Refusal {
  remarks.refusal(
    items[use.item].start,
    "strings are never translated, so Python wouldn't know `{use.as_typed(items)}` in this one. "
      + "Work out the value before the string, under a name of your own",
  )
}

// If `kîkway` is the student's variable, `namôya kîkway` may be the phrase, or `not kîkway`. The
// marks don't settle it, since the phrase means the same with either.
pub fn check_phrases(names: Names, items: [Item], words: Glossary) {
  (variables, members) = (keys_of(names.own_variable_names()), keys_of(names.own_member_names()))
  for index, item in items {
    if item.tokens == 1 { continue }
    key = item.key()
    follows_dot = items.get(index - 1)?.text == "."
    parts = key.split_in(glossary.joiners).list()
    own = parts.filter(word => variables.has(word) or (follows_dot and members.has(word)))
    first = parts.find_where(word => own.has(word)) else continue
    if is_made_of(key, piece => own.has(piece) or (piece != key and words.by_key.has(piece))) {
      name = glossary.typed_words(item.text)[first]
      fail remarks.refusal(
        item.start,
        "`{item.text}` could be `{item.python()}`, or could have your name `{name}` in it. Choose "
          + "another name",
      )
    }
  }
}

fn keys_of(names: Set<Text>) -> Set<Text> { Set.of(names.map(name => glossary.key_of_word(name))) }

// Whether the key can be cut, between its words, into pieces that all pass the test.
fn is_made_of(key: Str, is_piece: fn(Str) -> Bool) -> Bool {
  var starts: List<Int> = [0]
  for end, byte in key.bytes {
    if glossary.joiners.has(byte) and starts.any(start => is_piece(key[start..end])) {
      starts.push(end + 1)
    }
  }

  starts.any(start => is_piece(key[start..]))
}
