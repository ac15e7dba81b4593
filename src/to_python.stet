// Turns a student's program into ordinary Python.
import ./conversion { Conversion, Outcome }
import ./drafts { Draft, Program }
import ./glossary { Glossary }
import ./guesses
import ./kept_words
import ./marks
import ./misreadings
import ./python { Python }
import ./reading
import ./remarks { Refusal }
import ./renaming
import ./shown_words
import ./split_names
import ./stranded_words

pub fn convert(source: Str, words: Glossary) -> Outcome {
  claim if succeeds { result.conversion.original == source }

  // **Strings and comments are kept.** Nothing is returned unless Python finds the same ones in it.
  claim if succeeds {
    conversion.have_same_literals(source, result.conversion.converted)
  }

  // Nor unless it compiles, and has been checked for words with nothing to refer to, and for
  // guesses.
  claim if succeeds {
    any Python.first_problem(text) returned none { text == result.conversion.converted }
  }

  claim if succeeds { stranded_words.check returned _ and guesses.check returned _ }

  // Nor if an f-string was found to split a name.
  claim if succeeds { split_names.first returned none }

  // Nor if a word in one was found to miss the variable that it means.
  claim if succeeds { shown_words.missed returned [] }

  // Each change writes the meaning that was found for a word, or a name that's unlike every other,
  // or the same glossary word with other marks.
  claim if succeeds {
    any reading.items_of(_, _, _) returned items {
      every change in result.conversion.changes {
        items.any(item => item.text == change.was and item.meaning == change.now)
          or renaming.is_unused(change.now, source, words)
          or items.any(
            item => item.text == change.was and words.is_same_entry(item.text, change.now)
          )
      }
    }
  }

  tokens = Python.tokens(source)
  items = reading.items_of(source, tokens.items, words)
  program = Program { source, tokens, items, words }
  translated = Draft.translated(program)
  kept = kept_words.find(program, translated)
  split = split_names.first(translated.names, translated.items, kept, words)
  missed = shown_words.missed(translated.names, translated.items, kept, words)
  var draft = translated.keeping(program, kept.items())
  misreadings.check_strings(draft.names, draft.items, missed, words)
  misreadings.check_phrases(draft.names, draft.items, words)
  if split is some(found) and found.has_two_values { fail Refusal { remarks: [found.error] } }
  draft.rename_clashes()
  spellings = marks.made_alike(draft.names, draft.items, draft.spellings, words)
  python = Conversion.respelling(source, draft.items, spellings)
  if python.syntax_error() is some(error) { fail Refusal { remarks: [error] + draft.notes } }
  python.check_literals(program.tokens)
  stranded_words.check(draft.names, draft.items, draft.spellings, words)
  guesses.check(draft.names, draft.items, draft.spellings, words)

  // Any other split or miss is last, since a word with nothing to refer to is the plainer reason.
  if split is some(found) { fail Refusal { remarks: [found.error] } }
  if missed.first() is some(miss) { fail misreadings.unknown_in_string(miss.use, draft.items) }
  Outcome { conversion: python, notes: draft.notes.sorted_by(note => note.offset) }
}
