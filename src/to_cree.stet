// Writes a Python program in the glossary's words. A word that the glossary lacks stays in Python.
import unicode
import ./changes
import ./conversion { Conversion, Outcome }
import ./glossary { Glossary, Script }
import ./guesses
import ./names { Names }
import ./python { Python }
import ./reading { Item }
import ./remarks { Refusal, Remark }
import ./renaming { Renamer }
import ./to_python

pub fn convert(source: Str, words: Glossary, script: Script?) -> Outcome {
  claim if succeeds { result.conversion.original == source }

  // **Strings and comments are kept.** Nothing is returned unless Python finds the same ones in it.
  claim if succeeds {
    conversion.have_same_literals(source, result.conversion.converted)
  }

  // Nor unless it reads back as the same program.
  claim if succeeds {
    any check_reads_back(checked, _, _) returned _ { checked == result.conversion }
  }

  // Nor unless it has been checked for guesses.
  claim if succeeds { guesses.check returned _ }

  // **No word is invented.** Each change writes the glossary's own spelling of the word that it
  // replaces, or gives that word a number that makes it unlike every other.
  claim if succeeds {
    every change in result.conversion.changes {
      is_listed(change.now, change.was, words) or is_new_name(change.now, change.was, source, words)
    }
  }

  unchanged = Conversion.of(source, [])
  if unchanged.syntax_error() is some(error) { fail Refusal { remarks: [error] } }

  tokens = Python.tokens(source)
  items = reading.items_of(source, tokens.items, Glossary())
  var notes = List<Remark>()
  names = Names.of(unchanged, tokens, items, Glossary())
  renamed = new_names(source, items, names, words, edit notes)
  guesses.check(names, items, renamed, Glossary())

  spellings = spellings_of(items, renamed, names.field_labels, words, script)
  cree = Conversion.respelling(source, items, spellings)
  cree.check_literals(tokens)
  check_reads_back(cree, Conversion.respelling(source, items, renamed), words)
  Outcome { conversion: cree, notes }
}

spec fn is_listed(spelling: [u8], python: [u8], words: Glossary) -> Bool {
  any _, entry in words.by_key { entry.spelling == spelling and entry.python == python }
}

spec fn is_new_name(fresh: Str, name: Str, source: Str, words: Glossary) -> Bool {
  renaming.is_numbered(fresh, unicode.nfkc(name)) and renaming.is_unused(fresh, source, words)
}

fn spellings_of(
  items: [Item],
  renamed: [Text?],
  field_labels: Map<Int, List<Text>>,
  words: Glossary,
  script: Script?,
) -> List<Text?> {
  // Each item is kept, or gets its new name, or gets the glossary's own spelling of it.
  claim result.size == items.size
  claim every i in 0..items.size {
    result[i] == renamed[i]
      or (result[i] is some(spelling) and is_listed(spelling, items[i].text, words))
  }

  List.filled_by(items.size, index => {
    if field_labels.has(index) { return renamed[index] }
    spelling_of(items[index], renamed[index], words, script)
  })
}

fn spelling_of(item: Item, new_name: Text?, words: Glossary, script: Script?) -> Text? {
  if item.kind == :word and words.entry_for(item.text, script) is some(entry) {
    return entry.spelling
  }

  new_name
}

// For each item, its new spelling if it's a name that the glossary has as a Cree word.
fn new_names(
  source: Str,
  items: [Item],
  names: Names,
  words: Glossary,
  edit notes: List<Remark>,
) -> List<Text?> {
  claim if succeeds {
    result.size == items.size and every i, item in items {
      if result[i] is some(fresh) { is_new_name(fresh, item.text, source, words) }
    }
  }

  parts = words.words()
  clashing = names.all.filter(use => parts.has(glossary.key_of_word(use.mention.name)))

  // A name that's only part of a phrase can stay, so long as the result reads back.
  var fixed = Set<Text>()
  for use in clashing {
    name = use.mention.name
    if not use.mention.in_string and names.is_own(use) { continue }
    fixed.add(name)
    entry = words.by_key.get(glossary.key_of_word(name)) else continue
    obstacle = if use.mention.in_string {
      "it's in this string, and strings are never changed"
    } else {
      "it comes from outside the program"
    }

    fail remarks.refusal(
      items[use.item].start,
      "`{name}` is the glossary's word for `{entry.python}`, and can't be renamed, since {obstacle}",
    )
  }

  var renamer = Renamer(source, words), spellings = List.filled_by(items.size, _ => no_spelling)
  for use in clashing {
    if fixed.has(use.mention.name) { continue }
    item = items[use.item]
    spellings[use.item] =
      renamer.rename(unicode.nfkc(item.text), item.start, "it's in the glossary", edit notes)
  }

  spellings
}

const no_spelling: Text? = none

// The Cree has to be the same program without its map too, since students will go on to edit it.
fn check_reads_back(cree: Conversion, expected: Conversion, words: Glossary) {
  back = to_python.convert(cree.converted, words) catch refusal {
    fail Refusal { remarks: refusal.remarks.map(remark => misread(cree, remark)) }
  }

  (actual, wanted) = (back.conversion.converted[..], expected.converted[..])
  if actual == wanted { return }

  var at = 0
  while actual.get(at) == wanted.get(at) { at += 1 }
  fail remarks.refusal(
    changes.original_offset(expected.changes, at),
    "in Cree, this would be read as something else. Put brackets around a name, or rename it",
  )
}

fn misread(cree: Conversion, remark: Remark) -> Remark {
  claim result.offset == changes.origin(cree.changes, remark.offset)

  offset = changes.original_offset(cree.changes, remark.offset)
  Remark { severity: remark.severity, offset, message: "in Cree, {remark.message}" }
}
