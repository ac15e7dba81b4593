// Finds the functions, classes, variables and parameters that have to stay in Cree. If `def mihcêt`
// became `def max`, it would take the place of Python's `max` wherever the student wrote that.
import ./name_uses { Use }
import ./names { Names }
import ./order
import ./reading { Item }
import ./remarks
import ./scopes { module_scope }

// The items, by index, that refer to such a definition. Fails if one is named by a phrase, or if a
// call may not mean it.
pub fn find(names: Names, items: [Item]) -> List<Int> {
  // **A definition doesn't take over Python's name.** If it would, it stays in Cree, and so does
  // every word that's spelled like it and refers to it.
  claim every definition in names.all {
    every outside in names.all {
      if succeeds
          and names.variables.scopes_searched(outside) returns searched
          and would_hide(names, definition, outside, searched) {
        result.has(definition.item) and every word in names.all {
          if refers_to(names, items, word, definition) { result.has(word.item) }
        }
      }
    }
  }

  var hiding = Set<(Text, Int)>(), members = Set<Text>()  // by the glossary's keys
  definitions = definitions_that_hide(names)
  for index, definition in definitions {
    invariant every each in definitions[..index] {
      items.get(each.item) is some(item)
        and names.variables.home_of(each) is some(home)
        and (if names.scopes.is_class(home) {
          members.has(item.key())
        } else {
          hiding.has((item.key(), home))
        })
    }

    item = items[definition.item]
    if item.tokens > 1 {
      fail remarks.refusal(
        item.start,
        "`{item.text}` would hide `{item.python()}`, and a phrase can't be your own name. Choose "
          + "another name",
      )
    }

    key = item.key()
    home = names.variables.home_of(definition)
      else panic("only a definition with a home can hide a name")
    if names.scopes.is_class(home) { members.add(key) } else { hiding.add((key, home)) }
  }

  if hiding.is_empty() and members.is_empty() { return [] }

  // An attribute may be any class's, so one member that stays in Cree keeps the others there too.
  // The same goes for a label, and the parameters.
  parameters = parameters_like(names, items, definitions)
  labels = Set.of(parameters.map(((key, _)) => key))
  kept = names.all.filter(use => {
    if not use.is_translated or use.mention.role == :imported { return false }
    key = use.key(items)
    if use.mention.role == :attribute {
      return members.has(key) and not names.owners.is_outside(use.mention)
    }

    if use.mention.role == :label { return labels.has(key) and names.labels.calls_own(use) }
    home = names.variables.home_of(use) else return false
    if names.scopes.is_class(home) { return members.has(key) }
    hiding.has((key, home)) or parameters.has((key, home))
  })

  check_calls(names, items, kept)
  kept.map(use => use.item)
}

// The key and the scope of each parameter that's spelled like one of those among `definitions`.
fn parameters_like(names: Names, items: [Item], definitions: [Use]) -> Set<(Text, Int)> {
  hiding = definitions.filter(use => use.mention.role == :parameter)
  keys = Set.of(hiding.map(use => use.key(items)))
  all = names.all.filter(use => use.is_translated and use.mention.role == :parameter)
  places =
    all.filter(use => may_follow(names, use)).map(use => (use.key(items), Int(use.mention.scope)))
  Set.of(places.filter(((key, _)) => keys.has(key)))
}

// A method's first parameter doesn't stay with the others for a name that only `import *` may
// bring.
fn may_follow(names: Names, parameter: Use) -> Bool {
  name = parameter.mention.name
  names.scopes.all[parameter.mention.scope].receiver != name
    or names.variables.builtins.has(name)
    or names.owners.imported.has(name)
}

// A function may call the word before the module has set its variable, and mean Python's function.
fn check_calls(names: Names, items: [Item], kept: [Use]) {
  in_module = kept.filter(use => names.variables.home_of(use) == module_scope)
  functions = in_module.filter(use => use.mention.action is :defines | :imports)
  callable = Set.of(functions.map(use => use.mention.name))
  for use in in_module {
    if use.is_before_bracket(items)
        and use.mention.scope != module_scope
        and not callable.has(use.mention.name) {
      item = items[use.item]
      fail remarks.refusal(
        item.start,
        "`{item.text}` could be `{item.python()}`, or could be your variable. Choose another name "
          + "for the variable",
      )
    }
  }
}

// Whether a value is given to a glossary word, in one of the scopes that are searched for a
// built-in or imported name of the same meaning, that's written in Python.
// - Against a call in an f-string, only a variable or a parameter counts.
// - Against any other use of a name after `as`, only a function or a class does.
// - A module's variable doesn't count against a name that's only used before it's set.
// - No variable counts against a built-in name that's only its own running total.
// - A variable counts against what `import *` may bring if that spelling is never set or updated,
//   unless it's a method's first parameter.
spec fn would_hide(names: Names, definition: Use, outside: Use, searched: [Int]) -> Bool {
  require definition.mention.scope < names.scopes.all.size
    and outside.mention.scope < names.scopes.all.size

  definition.is_translated
    and (definition.gives_value or definition.mention.action == :defines)
    and definition.mention.role is :variable | :parameter
    and definition.mention.name == outside.mention.name
    and is_pythons(names, outside)
    and (not outside.mention.in_string or definition.mention.action == :assigns)
    and names.variables.home_of(definition) is some(home)
    and searched.has(home)
    and if definition.mention.action == :defines {
      not (names.scopes.is_class(home)
        and order.always_precedes(outside.mention, definition.mention))
    } else {
      (outside.mention.in_string or not names.is_own(outside))
        and ((names.variables.builtins.has(outside.mention.name)
            and not names.variables.is_running_total(outside))
          or names.variables.import_seen_by(outside) is not none
          or (names.variables.has_star_import
            and not names.variables.is_set_or_updated(outside)
            and names.scopes.all[home].receiver != outside.mention.name))
        and (names.scopes.is_function(home)
          or not order.always_precedes(outside.mention, definition.mention))
    }
}

spec fn is_pythons(names: Names, use: Use) -> Bool {
  require use.mention.scope < names.scopes.all.size

  mention = use.mention
  imported = names.variables.import_seen_by(use)
  is_read = mention.role == :variable and mention.action == :reads
  is_alias =
    imported is some(seen) and names.variables.home_of(use) == names.variables.home_of(seen)
  may_be_builtin = (names.variables.builtins.has(mention.name) or names.variables.has_star_import)
    and names.variables.sees_builtins(use)
  not use.is_translated
    and (not mention.in_string or mention.is_called)
    and (mention.action == :imports
      or (is_read and is_alias)
      or (is_read
        and names.variables.home_of(use) is none
        and (imported is not none or may_be_builtin)))
}

spec fn refers_to(names: Names, items: [Item], word: Use, definition: Use) -> Bool {
  require definition.mention.scope < names.scopes.all.size
    and word.mention.scope < names.scopes.all.size

  word.is_translated
    and word.mention.role == :variable
    and names.variables.home_of(word) == names.variables.home_of(definition)
    and items.get(word.item) is some(a)
    and items.get(definition.item) is some(b)
    and a.text == b.text
}

fn definitions_that_hide(names: Names) -> List<Use> {
  claim every definition in result { definition.mention.scope < names.scopes.all.size }
  claim every definition in names.all {
    every outside in names.all {
      if names.variables.scopes_searched(outside) returns searched
          and would_hide(names, definition, outside, searched) {
        result.has(definition)
      }
    }
  }

  var definitions = definitions_of(names)
  defined = Set.of(definitions.keys().map(((name, _)) => name))
  var hiding = List<Use>()
  for index, use in names.all {
    invariant every definition in names.all {
      every outside in names.all[..index] {
        if names.variables.scopes_searched(outside) returns searched
            and would_hide(names, definition, outside, searched) {
          hiding.has(definition)
        }
      }
    }

    if not defined.has(use.mention.name) or not is_outside_name(names, use) { continue }
    take_hiding(names, use, names.variables.scopes_searched(use), edit definitions, edit hiding)
  }

  hiding.sorted_by(use => use.item)
}

// The definitions under glossary words, by name and scope.
type Definitions = Map<(Text, Int), List<Use>>

// Whether each of the program's definitions is in one or the other.
spec fn are_all_kept(names: Names, definitions: Definitions, hiding: [Use]) -> Bool {
  (every _, found in definitions {
    every use in found { use.mention.scope < names.scopes.all.size }
  }) and every use in names.all { hiding.has(use) or is_filed(names, definitions, use) }
}

spec fn is_filed(names: Names, definitions: Definitions, use: Use) -> Bool {
  require use.mention.scope < names.scopes.all.size

  if is_definition(use) and names.variables.home_of(use) is some(home) {
    definitions.get((use.mention.name, home)) is some(found) and found.has(use)
  }
}

fn is_definition(use: Use) -> Bool {
  use.is_translated
    and (use.gives_value or use.mention.action == :defines)
    and use.mention.role is :variable | :parameter
}

fn definitions_of(names: Names) -> Definitions {
  claim are_all_kept(names, result, [])

  var definitions: Definitions = Map()
  for index, use in names.all {
    invariant every _, found in definitions {
      every each in found { each.mention.scope < names.scopes.all.size }
    }

    invariant every each in names.all[..index] { is_filed(names, definitions, each) }

    if is_definition(use) and names.variables.home_of(use) is some(home) {
      definitions.get_or_insert((use.mention.name, home), []).push(use)
    }
  }

  definitions
}

// Moves the definitions that would hide this name to `hiding`.
fn take_hiding(
  names: Names,
  outside: Use,
  searched: [Int],
  edit definitions: Definitions,
  edit hiding: List<Use>,
) {
  proved require outside.mention.scope < names.scopes.all.size
  proved require are_all_kept(names, definitions, hiding)
  proved require every each in hiding { each.mention.scope < names.scopes.all.size }
  claim are_all_kept(names, definitions, hiding)
  claim every each in hiding { each.mention.scope < names.scopes.all.size }
  claim every each in old hiding { hiding.has(each) }
  claim every each in names.all {
    if would_hide(names, each, outside, searched) { hiding.has(each) }
  }

  for index, scope in searched {
    invariant are_all_kept(names, definitions, hiding)
    invariant every each in names.all {
      if would_hide(names, each, outside, searched[..index]) { hiding.has(each) }
    }

    found = definitions.get((outside.mention.name, scope)) else continue
    if not is_hidden_by(names, outside, found, scope) { continue }
    hiding.extend(found)
    _ = definitions.swap_remove((outside.mention.name, scope))
  }
}

// Whether any of these definitions, which have their home in that scope, would hide the name.
fn is_hidden_by(names: Names, outside: Use, definitions: [Use], scope: Int) -> Bool {
  proved require outside.mention.scope < names.scopes.all.size
  proved require every each in definitions { each.mention.scope < names.scopes.all.size }
  claim every each in definitions {
    if would_hide(names, each, outside, [scope]) { result }
  }

  // The name in `import x as name` can be renamed, unless it's in a string.
  mention = outside.mention
  is_fixed = mention.in_string or not names.is_own(outside)
  is_builtin =
    names.variables.builtins.has(mention.name) and not names.variables.is_running_total(outside)
  is_known = is_builtin or names.variables.import_seen_by(outside) is not none
  is_from_star = names.variables.has_star_import
    and not names.variables.is_set_or_updated(outside)
    and names.scopes.all[scope].receiver != mention.name

  // A class's body runs once, so a method can't hide a name that's used above it. Nor can a
  // module's variable.
  (is_class, is_function) = (names.scopes.is_class(scope), names.scopes.is_function(scope))
  definitions.any(each => {
    if mention.in_string and each.mention.action != :assigns { return false }
    is_above = order.always_precedes(mention, each.mention)
    if each.mention.action == :defines { return not (is_class and is_above) }
    is_fixed and (is_known or is_from_star) and (is_function or not is_above)
  })
}

// Whether this is a built-in or imported name that's written in Python, which in an f-string takes
// a call. Any name that the program gives no value may have come from an `import *`.
fn is_outside_name(names: Names, use: Use) -> Bool {
  proved require use.mention.scope < names.scopes.all.size
  claim result == is_pythons(names, use)

  mention = use.mention
  if use.is_translated or (mention.in_string and not mention.is_called) { return false }
  if mention.action == :imports { return true }
  if mention.role != :variable or mention.action != :reads { return false }

  home = names.variables.home_of(use)
  if names.variables.import_seen_by(use) is some(seen) {
    return home is none or home == names.variables.home_of(seen)
  }

  home is none
    and names.variables.sees_builtins(use)
    and (names.variables.builtins.has(mention.name) or names.variables.has_star_import)
}
