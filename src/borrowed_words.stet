// Finds glossary words that a student has taken as names for their own values. Such a word is
// normally translated like any other, but that would spoil `akihta = len(x)`, by hiding Python's
// `len`, and `f"{akihta}"`, whose name can't change.
import ./glossary
import ./names { Names }
import ./reading { Item }

// The items, by index, of each word that's given a value and would do harm if it were translated.
// A word that's ever called is left out, since `akihta = akihta(x)` means Python's function too.
// An f-string can still have a method's first parameter that's called, as `cls` is.
pub fn find(names: Names, items: [Item]) -> List<Int> {
  var in_strings = Set<Text>(), used_in_python = Set<Text>()
  for use in names.all {
    mention = use.mention
    if mention.in_string {
      in_strings.add(mention.name)
    } else if not use.is_translated and not names.is_own(use) {
      is_builtin = mention.role == :variable
        and names.builtins.has(mention.name)
        and not names.is_running_total(use)
      if (is_builtin and not mention.binds() and names.sees_builtins(use))
          or mention.action == :imports {
        used_in_python.add(mention.name)
      }
    }
  }

  candidates = names.all.filter(use => use.is_translated and items[use.item].tokens == 1)
  var hiding = Set<Text>(), shown = Set<Text>(), called = Set<Text>(), functions = Set<Text>()
  for use in candidates {
    mention = use.mention
    key = glossary.key_of(items[use.item].text)
    if items.get(use.item + 1)?.text == "(" {
      called.add(key)
      if not names.is_receiver(use) { functions.add(key) }
    }

    if not use.gives_value or mention.role == :imported { continue }
    if mention.role != :attribute and used_in_python.has(mention.name) { hiding.add(key) }
    if in_strings.has(key) { shown.add(key) }
  }

  borrowed = hiding.difference(called).union(shown.difference(functions))
  candidates
    .filter(use => use.mention.role != :variable or names.home_of(use) is not none)
    .map(use => use.item)
    .filter(index => borrowed.has(glossary.key_of(items[index].text)))
}
