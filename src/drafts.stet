// Makes the trial translations that Python reads, so that a program's names can be looked up.
import ./clashes
import ./conversion { Conversion }
import ./glossary { Glossary }
import ./keyword_names
import ./names { Names }
import ./python { Python, Tokens }
import ./reading { Item }
import ./remarks { Refusal, Remark }
import ./renaming { Renamer }

// A student's program, as it's read with a glossary.
pub type Program {
  pub readonly source: Str,
  pub readonly words: read Glossary,
  pub readonly tokens: Tokens,
  pub readonly items: List<Item>,
}
  claim reading.are_cut_from(@items, @source)

pub fn Program.of(source: Str, words: Glossary) -> Program {
  tokens = Python.tokens(source)
  items = reading.items_of(source, tokens.items, words)
  Program { source, words, tokens, items }
}

// A translation that parses, which it has to before the student's own names can be told apart.
pub type Draft {
  pub readonly own_words: List<Int>,  // the keywords and glossary words that are read as names
  pub readonly items: List<Item>,
  pub readonly spellings: List<Text?>,  // for each item, what's written in its place
  pub readonly names: Names,
  pub readonly notes: List<Remark>,
  renamer: Renamer,
}

// Whether the items are the program's, each written as it was, or as its meaning, or as a new name.
pub spec fn Draft.is_of(self, program: Program) -> Bool {
  @renamer.avoids(program.source, program.words)
    and respells(@items, @spellings, program.items, program.source, program.words)
}

spec fn respells(
  items: [Item],
  spellings: [Text?],
  given: [Item],
  source: Str,
  words: Glossary,
) -> Bool {
  items.size == given.size and spellings.size == given.size and every i, item in given {
    items[i].start == item.start
      and items[i].end == item.end
      and items[i].text == item.text
      and if spellings[i] is some(text) {
        item.meaning == text or renaming.is_unused(text, source, words)
      }
  }
}

// Translates every glossary word, apart from the keywords that the student uses as names.
pub fn Draft.translated(program: Program) -> Draft {
  claim if succeeds { result.is_of(program) }

  keywords = keyword_names.find(program.items)
  draft = Draft.of(program, keywords)

  // A keyword that's never given a value, and fills no field, was only misplaced, and Python can
  // say so.
  bound = draft.bound_spellings()
  named = keywords.filter(index => {
    bound.has(glossary.key_of_word(draft.items[index].text)) or draft.names.field_labels.has(index)
  })

  if named.size < keywords.size { Draft.of(program, named) } else { draft }
}

// The same draft, with these items left in Cree too.
pub fn Draft.keeping(take self, program: Program, kept: [Int]) -> Draft {
  proved require @is_of(program)
  claim if succeeds { result.is_of(program) }

  if kept.is_empty() { self } else { Draft.of(program, @own_words + kept) }
}

// `own_words` has no item's index twice.
pub fn Draft.of(program: Program, own_words: [Int]) -> Draft {
  from program
  claim if succeeds { result.is_of(program) }

  Program { source, tokens, words, .. } = program
  var items = program.items
  var spellings = items.map(item => item.meaning), renamer = Renamer(source, words)
  var notes = List<Remark>(), noted = Set<Text>()
  for index in own_words {
    invariant renamer.avoids(source, words)
      and respells(items, spellings, program.items, source, words)

    edit item = items[index]
    if item.meaning.take() is some(meaning) {
      spellings[index] = none
      if noted.has(item.text) { continue }
      noted.add(item.text)
      message = "`{item.text}` is read as your own name here, and not as `{meaning}`"
      notes.push(remarks.note(item.start, message))
    } else {
      spellings[index] =
        renamer.rename(item.text, item.start, "it's a keyword in Python", edit notes)
    }
  }

  python = Conversion.respelling(source, items, spellings)
  names = Names.of(python, tokens, items, words) catch refusal {
    fail Refusal { remarks: refusal.remarks + notes }
  }

  for index, _ in names.field_labels { spellings[index] = none }
  Draft { own_words, items, spellings, names, notes, renamer }
}

fn Draft.bound_spellings(self) -> Set<Text> {
  bindings = @names.all.filter(use => use.mention.binds())
  Set.of(bindings.map(use => glossary.key_of_word(@items[use.item].text)))
}

pub fn Draft.rename_clashes(edit self) {
  claim identical(@items, old @items) and identical(@renamer.taken, old @renamer.taken)
  claim @spellings.size == old @spellings.size
  claim every i, spelling in @spellings {
    spelling == (old @spellings)[i]
      or (spelling is some(fresh) and fresh.has('_') and not @renamer.taken.has(fresh))
  }

  reason = "the program also uses the glossary's word for it"

  for use in clashes.find(@names, @items) {
    name = use.mention.name
    start = @items[use.item].start
    if use.mention.in_string {
      fail remarks.refusal(
        start,
        "your name `{name}` has to change, since {reason}, but it's in this string, and strings "
          + "are never changed. Choose another name",
      )
    }

    if name.starts_with("__") and name.ends_with("__") and @names.variables.gives_member(use) {
      fail remarks.refusal(
        start,
        "your name `{name}` has to change, since {reason}, but Python looks for it by that name. "
          + "Spell it in one way throughout",
      )
    }

    @spellings[use.item] = @renamer.rename(name, start, reason, edit @notes)
  }
}
