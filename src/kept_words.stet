// Chooses the glossary words that stay in Cree, as the student's own names.
import ./borrowed_words
import ./drafts { Draft, Program }
import ./hiding_definitions

// Why a word stays in Cree. It's for a string only if it would otherwise be translated.
pub type Reason = would_hide | for_string

pub data Kept {
  reasons: Map<Int, Reason>,      // by item
  borrowed_that_hide: List<Int>,  // the items that `borrowed_words.that_hide` found
}

pub fn Kept.items(self) -> List<Int> { @reasons.keys().sorted() }

pub fn find(program: Program, translated: Draft) -> Kept {
  definitions = hiding_definitions.find(translated.names, translated.items)
  hiding = borrowed_words.that_hide(translated.names, translated.items)
  shown = borrowed_words.in_strings(translated.names, translated.items)
  own = own_in_trial(program, translated, Set.of(hiding + shown))

  var reasons = Map<Int, Reason>()
  for index in definitions + hiding.filter(index => own.has(index)) { reasons[index] = :would_hide }
  for index in shown {
    if own.has(index) and not reasons.has(index) { reasons[index] = :for_string }
  }

  Kept { reasons, borrowed_that_hide: hiding }
}

// A borrowed word is kept only where it refers to the student's value. To see where that is, this
// leaves them all in Cree, and returns the items that are then the student's own.
fn own_in_trial(program: Program, translated: Draft, borrowed: Set<Int>) -> Set<Int> {
  if borrowed.is_empty() { return Set() }
  trial = Draft.of(program, translated.own_words + borrowed.keys()).names
  Set.of(trial.all.filter(use => trial.is_own(use)).map(use => use.item))
}
