// Finds the glossary words in f-strings that would miss the variable that they mean. Python would
// go on to any other of the same word that stays in Cree, and show that one's value.
import ./faults { Kind }
import ./glossary { Glossary }
import ./kept_words { Kept }
import ./name_uses { Use }
import ./names { Names }
import ./python { Mention }
import ./reading { Item }

pub data Miss { use: Use, kind: Kind }

// `names` is the program with every word translated, and `kept` has the items that won't be.
pub fn missed(names: Names, items: [Item], kept: Kept, words: Glossary) -> List<Miss> {
  shown = names.all.filter(use => {
    use.mention.in_string and use.mention.role == :variable and words.by_key.has(use.mention.name)
  })

  if shown.is_empty() { return [] }
  variables = WordVariables.of(names, items, kept)

  // Outside a string too, these stay in Cree and look past a variable in the other script.
  called = Set.of(shown.filter(use => use.mention.is_called).map(use => use.mention.name))
  apart = Set.of(kept.borrowed_that_hide.map(index => items[index].key())).difference(called)

  shown.filter_map(use => {
    if variables.may_be_translated_at(use.mention) { return Miss { use, kind: :unknown_word } }
    meant = names.variables.home_of(use.outside_string(words))

    // A keyword that's a name is never translated, nor is a variable made between the braces.
    if names.variables.home_of(use) is some(own) and own > (meant else -1) { return none }

    scope = meant else return Miss { use, kind: :missed_spelling }
    variable = Variable { key: use.mention.name, scope }
    if variables.in_cree.has(variable) { return none }
    if variables.all.has(variable) { return Miss { use, kind: :unknown_word } }
    if apart.has(variable.key) { none } else { Miss { use, kind: :missed_spelling } }
  })
}

data Variable { key: Text, scope: Int }

// Those that are given a value under a glossary word.
type WordVariables {
  all: Set<Variable> = Set(),
  in_cree: Set<Variable> = Set(),
  in_loops: Set<(Variable, Size)> = Set(),      // each with the end of a loop that gives it one
  set_from_inside: Set<Variable> = Set(),       // by a function, which may run at any time
  imported: Map<Variable, List<Span>> = Map(),  // from each import to the next value
}

data Span { start: Size, end: Size? = none }

fn Span.has(self, offset: Size) -> Bool { @start < offset < (@end else Int.max_value()) }

fn WordVariables.of(names: Names, items: [Item], kept: Kept) -> WordVariables {
  var variables = WordVariables {}
  for use in names.all {
    if not use.is_translated or not use.gives_value { continue }
    scope = names.variables.home_of(use) else continue
    variable = Variable { key: use.key(items), scope }
    variables.all.add(variable)
    if kept.reasons.has(use.item) { variables.in_cree.add(variable) }
    if use.mention.scope != scope { variables.set_from_inside.add(variable) }
    if end_of_loop(use.mention) is some(end) { variables.in_loops.add((variable, end)) }
    if edit variables.imported.get(variable) is some(spans) {
      edit last = spans[spans.size - 1]
      if last.end is none { last.end = use.mention.bound_at }
    }

    if use.mention.role == :imported and use.mention.branch is none {
      variables.imported.get_or_insert(variable, []).push(Span { start: use.mention.offset })
    }
  }

  variables
}

// Whether the word may get a translated value from its own scope, whichever variable it's taken
// for.
fn WordVariables.may_be_translated_at(self, word: Mention) -> Bool {
  variable = Variable { key: word.name, scope: word.scope }

  // In a class's body, a word may mean an outer variable on a loop's first turn, and the class's
  // own on the next.
  if end_of_loop(word) is some(end) and @in_loops.has((variable, end)) {
    return not @in_cree.has(variable)
  }

  // An import is translated even if the variable's other values stay in Cree.
  not @set_from_inside.has(variable)
    and @imported.get(variable) is some(spans)
    and spans.any(span => span.has(word.offset))
}

fn end_of_loop(mention: Mention) -> Size? {
  branch = try mention.branch
  if branch.loop_end > 0 { branch.loop_end } else { none }
}
