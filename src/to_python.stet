// Turns a student's program into ordinary Python.
import ./conversion { Conversion, Outcome }
import ./glossary { Glossary }
import ./names { Names }
import ./python { Python }
import ./reading { Item }
import ./remarks { Refusal }
import ./renaming { Renamer }

pub fn convert(source: Str, words: Glossary) -> Outcome {
  claim if succeeds { result.conversion.original == source }

  tokens = Python.tokens(source)
  items = reading.items_of(source, tokens.items, words)
  var spellings = items.map(item => item.meaning), renamer = Renamer(source, words)

  // Which names are the student's own can only be told once the program parses.
  draft = Conversion.respelling(source, items, spellings)
  names = Names.of(draft, items)
    else fail Refusal { remarks: [draft.syntax_error() else panic("it didn't parse")] }

  rename_clashes(names, items, edit spellings, edit renamer)
  python = Conversion.respelling(source, items, spellings)
  if python.syntax_error() is some(error) { fail Refusal { remarks: [error] } }
  python.check_literals(tokens)
  Outcome { conversion: python, notes: renamer.notes }
}

fn rename_clashes(names: Names, items: [Item], edit spellings: [Text?], edit renamer: Renamer) {
  reason = "the program also uses the glossary's word for it"

  var renamed = Set<Text>()
  for use in names.clashing() {
    name = use.mention.name
    start = items[use.item].start
    if use.mention.in_string {
      fail remarks.refusal(
        start,
        "your name `{name}` has to change, since {reason}, but it's in this string, and strings "
          + "are never changed. Choose another name",
      )
    }

    spellings[use.item] = renamer.rename(name, start, reason)
    renamed.add(name)
  }

  for use in names.all {
    is_import = use.mention.role == :imported and use.mention.binds and not use.is_translated
    if is_import and renamed.has(use.mention.name) {
      fail remarks.refusal(
        items[use.item].start,
        "`{use.mention.name}` is both imported and your own name. Choose another name",
      )
    }
  }
}
