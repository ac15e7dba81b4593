// Finds glossary words that a student has taken as names for their own values. Such a word is
// normally translated like any other, but that would spoil `akihta = len(x)`, by hiding Python's
// `len`, and `f"{akihta}"`, whose name can't change.
//
// Here a word counts as called if a bracket follows it, so `def akihta(` makes it a function's.
import ./name_uses { Use }
import ./names { Names }
import ./reading { Item }

// The items, by index, of each word whose value would hide a name that's written in Python. A word
// that's ever called is left out, since `akihta = akihta(x)` means Python's function too.
pub fn that_hide(names: Names, items: [Item]) -> List<Int> {
  var used_in_python = Set<Text>()
  for use in names.all {
    mention = use.mention
    if mention.in_string or use.is_translated or names.is_own(use) { continue }
    is_builtin = mention.role == :variable
      and names.variables.builtins.has(mention.name)
      and not names.variables.is_running_total(use)
    if (is_builtin and not mention.binds() and names.variables.sees_builtins(use))
        or mention.action == :imports {
      used_in_python.add(mention.name)
    }
  }

  hiding = keys_where(names, items, use => {
    holds_value(use) and use.mention.role != :attribute and used_in_python.has(use.mention.name)
  })

  if hiding.is_empty() { return [] }
  called = keys_where(names, items, use => use.is_before_bracket(items))
  uses_of(names, items, hiding.difference(called)).map(use => use.item)
}

// The same for each word that holds a value and is in an f-string. A call of a method doesn't
// count, nor does one of its first parameter, such as `cls`.
pub fn in_strings(names: Names, items: [Item]) -> List<Int> {
  quoted = Set.of(names.all.filter(use => use.mention.in_string).map(use => use.mention.name))
  shown = keys_where(names, items, holds_value).intersection(quoted)
  if shown.is_empty() { return [] }
  functions = keys_where(names, items, use => {
    use.is_before_bracket(items)
      and not names.variables.is_member(use)
      and not names.variables.is_receiver(use)
  })

  // A member that stays in Cree does so after every dot, so for these, only variables stay.
  methods = keys_where(names, items, use => {
    use.is_before_bracket(items)
      and names.variables.is_member(use)
      and not names.owners.is_outside(use.mention)
  })

  uses_of(names, items, shown.difference(functions))
    .filter(use => not (names.variables.is_member(use) and methods.has(use.key(items))))
    .map(use => use.item)
}

fn is_word(use: Use, items: [Item]) -> Bool { use.is_translated and items[use.item].tokens == 1 }

fn holds_value(use: Use) -> Bool { use.gives_value and use.mention.role != :imported }

fn keys_where(names: Names, items: [Item], passes: fn(Use) -> Bool) -> Set<Text> {
  var keys = Set<Text>()
  for use in names.all {
    if is_word(use, items) and passes(use) { keys.add(use.key(items)) }
  }

  keys
}

// A variable that finds no value of the student's is left out.
fn uses_of(names: Names, items: [Item], keys: Set<Text>) -> List<Use> {
  names.all.filter(use => {
    is_word(use, items)
      and keys.has(use.key(items))
      and (use.mention.role != :variable or names.variables.home_of(use) is not none)
  })
}
