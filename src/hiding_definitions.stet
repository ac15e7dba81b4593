// Finds the functions and classes that have to stay in Cree. If `def mihcêt` became `def max`, it
// would take the place of Python's `max` wherever the student wrote that.
import ./glossary
import ./names { Names, Use }
import ./order
import ./reading { Item }
import ./remarks

// The items, by index, that refer to such a definition. Fails if one is named by a phrase.
pub fn find(names: Names, items: [Item]) -> List<Int> {
  var hiding = Set<(Text, Int)>(), members = Set<Text>()  // by the glossary's keys
  for definition in definitions_that_hide(names) {
    item = items[definition.item]
    if item.tokens > 1 {
      fail remarks.refusal(
        item.start,
        "`{item.text}` would hide `{item.python()}`, and a phrase can't be your own name. Choose "
          + "another name",
      )
    }

    key = glossary.key_of(item.text)
    home = names.home_of(definition) else panic("only a definition with a home can hide a name")
    if names.scopes[home].is_class { members.add(key) } else { hiding.add((key, home)) }
  }

  if hiding.is_empty() and members.is_empty() { return [] }

  // An attribute may be any class's, so one member that stays in Cree keeps the others there too.
  kept = names.all.filter(use => {
    if not use.is_translated or use.mention.role == :imported { return false }
    key = glossary.key_of(items[use.item].text)
    home = names.home_of(use) else return use.mention.role == :attribute and members.has(key)
    if names.scopes[home].is_class { members.has(key) } else { hiding.has((key, home)) }
  })

  kept.map(use => use.item)
}

fn definitions_that_hide(names: Names) -> List<Use> {
  var definitions = Map<(Text, Int), List<Use>>()  // by name and scope
  for use in names.all {
    if use.is_translated and use.mention.action == :defines and names.home_of(use) is some(home) {
      definitions.get_or_insert((use.mention.name, home), []).push(use)
    }
  }

  defined = Set.of(definitions.keys().map(((name, _)) => name))
  var hiding = List<Use>()
  for use in names.all {
    if not defined.has(use.mention.name) or not is_outside_name(names, use) { continue }
    for scope in names.scopes_searched(use) {
      found = definitions.get((use.mention.name, scope)) else continue

      // A class's body runs once, so a method can't hide a name that's used above it.
      is_class = names.scopes[scope].is_class
      if is_class and found.all(each => order.precedes(use.mention, each.mention)) { continue }
      hiding.extend(found)
      _ = definitions.swap_remove((use.mention.name, scope))
    }
  }

  hiding.sorted_by(use => use.item)
}

// Whether this is a built-in or imported name, written in Python and not in a string. Any name that
// the program gives no value may have come from an `import *`.
fn is_outside_name(names: Names, use: Use) -> Bool {
  mention = use.mention
  if use.is_translated or mention.in_string { return false }
  if mention.action == :imports { return true }
  if mention.role != :variable or mention.action != :reads { return false }

  home = names.home_of(use)
  if names.import_seen_by(use) is some(seen) { return home is none or home == names.home_of(seen) }
  home is none
    and names.sees_builtins(use)
    and (names.builtins.has(mention.name) or names.has_star_import)
}
