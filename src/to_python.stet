// Turns a student's program into ordinary Python.
import ./borrowed_words
import ./clashes
import ./conversion { Conversion, Outcome }
import ./glossary { Glossary }
import ./guesses
import ./hiding_definitions
import ./keyword_names
import ./marks
import ./misreadings
import ./names { Names }
import ./python { Python, Tokens }
import ./reading { Item }
import ./remarks { Refusal, Remark }
import ./renaming { Renamer }
import ./shown_words
import ./split_names { Reason }
import ./stranded_words

pub fn convert(source: Str, words: Glossary) -> Outcome {
  claim if succeeds { result.conversion.original == source }

  // **Strings and comments are kept.** Nothing is returned unless Python finds the same ones in it.
  claim if succeeds {
    conversion.have_same_literals(source, result.conversion.converted)
  }

  // Nor unless it compiles, and has been checked for words with nothing to refer to, and for
  // guesses.
  claim if succeeds {
    any Python.first_problem(text) returned none { text == result.conversion.converted }
  }

  claim if succeeds { stranded_words.check returned _ and guesses.check returned _ }

  // Nor if an f-string was found to split a name.
  claim if succeeds { split_names.first returned none }

  // Nor if a word in one was found to miss the variable that it means.
  claim if succeeds { shown_words.missed returned [] }

  // Each change writes the meaning that was found for a word, or a name that's unlike every other,
  // or the same glossary word with other marks.
  claim if succeeds {
    any reading.items_of(_, _, _) returned items {
      every change in result.conversion.changes {
        items.any(item => item.text == change.was and item.meaning == change.now)
          or renaming.is_unused(change.now, source, words)
          or items.any(
            item => item.text == change.was and words.is_same_entry(item.text, change.now)
          )
      }
    }
  }

  tokens = Python.tokens(source)
  items = reading.items_of(source, tokens.items, words)
  var own_keywords = keyword_names.find(items)
  var draft = Draft.of(source, tokens, items, own_keywords, words)

  // A keyword that's never given a value, and fills no field, was only misplaced, and Python can
  // say so.
  bound = draft.bound_spellings()
  named = own_keywords.filter(index => {
    bound.has(glossary.key_of_word(items[index].text)) or draft.names.field_labels.has(index)
  })

  if named.size < own_keywords.size {
    own_keywords = named
    draft = Draft.of(source, tokens, items, own_keywords, words)
  }

  var kept =
    Map.of(hiding_definitions.find(draft.names, draft.items), index => (index, Reason.would_hide))

  // A borrowed word is kept only where it refers to the student's value, which takes a trial to
  // see.
  hiding = borrowed_words.that_hide(draft.names, draft.items)
  borrowed = hiding + borrowed_words.in_strings(draft.names, draft.items)
  if not borrowed.is_empty() {
    trial = Draft.of(source, tokens, items, own_keywords + Set.of(borrowed).keys(), words).names
    own = Set.of(trial.all.filter(use => trial.is_own(use)).map(use => use.item))
    for at, index in borrowed {
      if own.has(index) and not kept.has(index) {
        kept[index] = if at < hiding.size { :would_hide } else { :for_string }
      }
    }
  }

  split = split_names.first(draft.names, draft.items, kept, words)
  missed = shown_words.missed(draft.names, draft.items, kept, hiding, words)
  if not kept.is_empty() {
    draft = Draft.of(source, tokens, items, own_keywords + kept.keys().sorted(), words)
  }

  misreadings.check_strings(draft.names, draft.items, missed, words)
  misreadings.check_phrases(draft.names, draft.items, words)
  if split is some(found) and found.has_two_values { fail Refusal { remarks: [found.error] } }
  draft.rename_clashes()
  spellings = marks.made_alike(draft.names, draft.items, draft.spellings, words)
  python = Conversion.respelling(source, draft.items, spellings)
  if python.syntax_error() is some(error) { fail Refusal { remarks: [error] + draft.notes } }
  python.check_literals(tokens)
  stranded_words.check(draft.names, draft.items, draft.spellings, words)
  guesses.check(draft.names, draft.items, draft.spellings, words)

  // Any other split or miss is last, since a word with nothing to refer to is the plainer reason.
  if split is some(found) { fail Refusal { remarks: [found.error] } }
  if missed.first() is some(miss) { fail misreadings.unknown_in_string(miss.use, draft.items) }
  Outcome { conversion: python, notes: draft.notes.sorted_by(note => note.offset) }
}

// A translation that parses, which it has to before the student's own names can be told apart.
type Draft {
  items: List<Item>,
  spellings: List<Text?>,  // for each item, what's written in its place
  names: Names,
  renamer: Renamer,
  notes: List<Remark>,
}

// Whether the items are the given ones, each written as it was, or as its meaning, or as a new
// name.
spec fn Draft.is_of(self, given: [Item], source: Str, words: Glossary) -> Bool {
  @renamer.avoids(source, words) and respells(@items, @spellings, given, source, words)
}

spec fn respells(
  items: [Item],
  spellings: [Text?],
  given: [Item],
  source: Str,
  words: Glossary,
) -> Bool {
  items.size == given.size and spellings.size == given.size and every i, item in given {
    items[i].start == item.start
      and items[i].end == item.end
      and items[i].text == item.text
      and if spellings[i] is some(text) {
        item.meaning == text or renaming.is_unused(text, source, words)
      }
  }
}

// `own_words` has the index, just once, of each keyword or glossary word that's read as a name.
fn Draft.of(
  source: Str,
  tokens: Tokens,
  take items: List<Item>,
  own_words: [Int],
  words: Glossary,
) -> Draft {
  from items
  proved require reading.are_cut_from(items, source)
  claim if succeeds { result.is_of(items, source, words) }

  var spellings = items.map(item => item.meaning), renamer = Renamer(source, words)
  var notes = List<Remark>(), noted = Set<Text>()
  for index in own_words {
    invariant renamer.avoids(source, words) and respells(items, spellings, old items, source, words)

    edit item = items[index]
    if item.meaning.take() is some(meaning) {
      spellings[index] = none
      if noted.has(item.text) { continue }
      noted.add(item.text)
      message = "`{item.text}` is read as your own name here, and not as `{meaning}`"
      notes.push(remarks.note(item.start, message))
    } else {
      spellings[index] =
        renamer.rename(item.text, item.start, "it's a keyword in Python", edit notes)
    }
  }

  python = Conversion.respelling(source, items, spellings)
  names = Names.of(python, tokens, items, words) catch refusal {
    fail Refusal { remarks: refusal.remarks + notes }
  }

  for index, _ in names.field_labels { spellings[index] = none }
  Draft { items, spellings, names, renamer, notes }
}

fn Draft.bound_spellings(self) -> Set<Text> {
  bindings = @names.all.filter(use => use.mention.binds())
  Set.of(bindings.map(use => glossary.key_of_word(@items[use.item].text)))
}

fn Draft.rename_clashes(edit self) {
  claim identical(@items, old @items) and identical(@renamer.taken, old @renamer.taken)
  claim @spellings.size == old @spellings.size
  claim every i, spelling in @spellings {
    spelling == (old @spellings)[i]
      or (spelling is some(fresh) and fresh.has('_') and not @renamer.taken.has(fresh))
  }

  reason = "the program also uses the glossary's word for it"

  for use in clashes.find(@names, @items) {
    name = use.mention.name
    start = @items[use.item].start
    if use.mention.in_string {
      fail remarks.refusal(
        start,
        "your name `{name}` has to change, since {reason}, but it's in this string, and strings "
          + "are never changed. Choose another name",
      )
    }

    if name.starts_with("__") and name.ends_with("__") and @names.variables.gives_member(use) {
      fail remarks.refusal(
        start,
        "your name `{name}` has to change, since {reason}, but Python looks for it by that name. "
          + "Spell it in one way throughout",
      )
    }

    @spellings[use.item] = @renamer.rename(name, start, reason, edit @notes)
  }
}
