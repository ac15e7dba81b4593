// Finds why Python would accept a program, but wouldn't do what the student meant. faults.stet says
// which reason is reported.
import ./drafts { Draft }
import ./faults { Fault }
import ./glossary { Glossary }
import ./kept_words { Kept }
import ./name_uses { Use }
import ./names { Names }
import ./reading { Item }
import ./remarks
import ./shown_words { Miss }
import ./split_names

// What's lost by leaving some words in Cree. It only shows while they're all still translated.
pub data Losses { split: Fault?, missed: List<Miss> }

pub fn Losses.of(translated: Draft, kept: Kept, words: Glossary) -> Losses {
  Losses {
    split: split_names.first(translated.names, translated.items, kept, words),
    missed: shown_words.missed(translated.names, translated.items, kept, words),
  }
}

// `draft` has those words in Cree.
pub fn first(draft: Draft, losses: Losses, words: Glossary) -> Fault? {
  claim if result is none { losses.split is none and losses.missed.is_empty() }

  unknown = unknown_in_strings(draft.names, draft.items, words)
  missed = unknown.map(use => Miss { use, kind: :unknown_word }) + losses.missed
  found = [
    fault_of_misses(missed, draft.items),
    first_unclear_phrase(draft.names, draft.items, words),
    losses.split,
  ]

  faults.first(found.filter_map(fault => fault))
}

// A glossary word between an f-string's braces isn't translated, so Python wouldn't know it.
fn unknown_in_strings(names: Names, items: [Item], words: Glossary) -> List<Use> {
  parts = words.words()
  names.all.filter(use => {
    if not use.mention.in_string { return false }
    key = glossary.key_of_word(use.as_typed(items))
    is_cree = words.by_key.has(key) or (use.mention.role == :variable and parts.has(key))
    is_still_pythons = words.by_key.get(key) is some(entry)
      and names.variables.may_be_outside(entry.python)
      and names.variables.is_above_its_values(use)
    is_still_pythons or (is_cree and not names.is_own(use))
  })
}

// They count as one fault, with the first of their kinds and the first of their places.
fn fault_of_misses(missed: [Miss], items: [Item]) -> Fault? {
  kind = (try missed.min_by(miss => Int(miss.kind))).kind
  use = (try missed.min_by(miss => miss.use.item)).use
  message =
    "strings are never translated, so Python wouldn't know `{use.as_typed(items)}` in this one. "
      + "Work out the value before the string, under a name of your own"
  Fault { kind, error: remarks.error(items[use.item].start, message) }
}

// If `kîkway` is the student's variable, `namôya kîkway` may be the phrase, or `not kîkway`. The
// marks don't settle it, since the phrase means the same with either.
fn first_unclear_phrase(names: Names, items: [Item], words: Glossary) -> Fault? {
  (variables, members) = (keys_of(names.own_variable_names()), keys_of(names.own_member_names()))
  for index, item in items {
    if item.tokens == 1 { continue }
    key = item.key()
    follows_dot = items.get(index - 1)?.text == "."
    parts = key.split_in(glossary.joiners).list()
    own = parts.filter(word => variables.has(word) or (follows_dot and members.has(word)))
    first = parts.find_where(word => own.has(word)) else continue
    if is_made_of(key, piece => own.has(piece) or (piece != key and words.by_key.has(piece))) {
      name = glossary.typed_words(item.text)[first]
      message =
        "`{item.text}` could be `{item.python()}`, or could have your name `{name}` in it. Choose "
          + "another name"
      return Fault { kind: :unclear_phrase, error: remarks.error(item.start, message) }
    }
  }

  none
}

fn keys_of(names: Set<Text>) -> Set<Text> { Set.of(names.map(name => glossary.key_of_word(name))) }

// Whether the key can be cut, between its words, into pieces that all pass the test.
fn is_made_of(key: Str, is_piece: fn(Str) -> Bool) -> Bool {
  var starts: List<Int> = [0]
  for end, byte in key.bytes {
    if glossary.joiners.has(byte) and starts.any(start => is_piece(key[start..end])) {
      starts.push(end + 1)
    }
  }

  starts.any(start => is_piece(key[start..]))
}
