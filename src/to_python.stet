// Turns a student's program into ordinary Python.
import ./conversion { Conversion, Outcome }
import ./drafts { Draft, Program }
import ./glossary { Glossary }
import ./guesses
import ./kept_words
import ./marks
import ./misreadings { Losses }
import ./python { Python }
import ./reading
import ./remarks { Refusal }
import ./renaming
import ./shown_words
import ./split_names
import ./stranded_words

pub fn convert(source: Str, words: Glossary) -> Outcome {
  claim if succeeds { result.conversion.original == source }

  // **Strings and comments are kept.** Nothing is returned unless Python finds the same ones in it.
  claim if succeeds {
    conversion.have_same_literals(source, result.conversion.converted)
  }

  // Nor unless it compiles, and has been checked for words with nothing to refer to, and for
  // guesses.
  claim if succeeds {
    any Python.first_problem(text) returned none { text == result.conversion.converted }
  }

  claim if succeeds { stranded_words.check returned _ and guesses.check returned _ }

  // Nor if an f-string was found to split a name.
  claim if succeeds { split_names.first returned none }

  // Nor if a word in one was found to miss the variable that it means.
  claim if succeeds { shown_words.missed returned [] }

  // Each change writes the meaning that was found for a word, or a name that's unlike every other,
  // or the same glossary word with other marks.
  claim if succeeds {
    any reading.items_of(_, _, _) returned items {
      every change in result.conversion.changes {
        items.any(item => item.text == change.was and item.meaning == change.now)
          or renaming.is_unused(change.now, source, words)
          or items.any(
            item => item.text == change.was and words.is_same_entry(item.text, change.now)
          )
      }
    }
  }

  program = Program.of(source, words)
  translated = Draft.translated(program)
  kept = kept_words.find(program, translated)
  losses = Losses.of(translated, kept, words)
  draft = translated.keeping(program, kept.items())

  fault = misreadings.first(draft, losses, words)
  if fault is some(found) and not found.kind.is_last_resort { fail found.refusal() }
  outcome = write_out(program, draft)
  if fault is some(last_resort) { fail last_resort.refusal() }
  outcome
}

// Gives each name its final spelling, and checks the Python that comes of that.
fn write_out(program: Program, take draft: Draft) -> Outcome {
  proved require draft.is_of(program)

  draft.rename_clashes()
  spellings = marks.made_alike(draft.names, draft.items, draft.spellings, program.words)
  python = Conversion.respelling(program.source, draft.items, spellings)
  if python.syntax_error() is some(error) { fail Refusal { remarks: [error] + draft.notes } }
  python.check_literals(program.tokens)
  stranded_words.check(draft.names, draft.items, draft.spellings, program.words)
  guesses.check(draft.names, draft.items, draft.spellings, program.words)
  Outcome { conversion: python, notes: draft.notes.sorted_by(note => note.offset) }
}
