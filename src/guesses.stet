// Refuses a program in which a new spelling rests on a guess at whose a word is. Python only
// settles that as it runs, and a wrong guess would break the program.
import unicode
import ./family
import ./glossary { Glossary }
import ./grammar
import ./holders { Holders }
import ./name_uses { Use }
import ./names { Names }
import ./reading { Item }
import ./remarks

// `spellings` has what's written in place of each item.
pub fn check(names: Names, items: [Item], spellings: [Text?], words: Glossary) {
  check_members(names, items, spellings)
  check_labels(names, items, spellings, words)
  check_super(names, items, spellings, words)
}

// Fails at a renamed member's spelling that may be for something from outside the program.
fn check_members(names: Names, items: [Item], spellings: [Text?]) {
  members = names.all.filter(use => {
    is_renamed(use, spellings)
      and (use.mention.role == :attribute or names.variables.gives_member(use))
  })

  if members.is_empty() { return }
  renamed = Set.of(members.map(use => use.mention.name))
  uses = names.all.filter(use => renamed.has(use.mention.name))
  holders = Holders.of(names, uses)
  extending = family.with_outside_members(names.scopes, names.owners)
  for use in uses {
    mention = use.mention
    if use.is_translated { continue }
    doubt = if mention.role == :attribute {
      if names.owners.is_outside(mention) or holders.is_own_member(names, use, extending) {
        continue
      }

      "this could be something else's"
    } else if mention.action == :defines
        and extending.has(mention.scope)
        and is_renamed(use, spellings) {
      "a base class from outside the program may call it by that name"
    } else {
      continue
    }

    fail remarks.refusal(
      items[use.item].start,
      "your member `{mention.name}` clashes with the glossary, but {doubt}. The member needs another name",
    )
  }
}

fn is_renamed(use: Use, spellings: [Text?]) -> Bool {
  not use.is_translated and use.written_name(spellings) != use.mention.name
}

// Fails at a label that's spelled like a parameter, and is written unlike it, if it may reach that
// parameter by a call that can't be followed. A class's field may be a parameter too.
fn check_labels(names: Names, items: [Item], spellings: [Text?], words: Glossary) {
  labels = names.all.filter(use => use.mention.role == :label and not names.labels.calls_own(use))
  if labels.is_empty() { return }

  // How each spelling is written out, in the function or class of some name, and in any at all.
  var written = Map<(Text, Text?), Set<Text>>()
  for use in names.all {
    mention = use.mention
    is_field =
      mention.role == :variable and mention.action == :assigns and names.variables.gives_member(use)
    if mention.role != :parameter and not is_field { continue }
    for holder in [names.scopes.all[mention.scope].name, none] {
      written.get_or_insert((spelling_of(use, items, words), holder), Set())
        .add(use.written_name(spellings))
    }
  }

  for label in labels {
    // An outside function may pass its labels on, as `partial(step, n=1)` does.
    holder = if label.mention.call?.callee is none {
      none
    } else {
      some(label.mention.call?.first_argument else continue)
    }

    parameters = written.get((spelling_of(label, items, words), holder)) else continue
    if parameters.any(parameter => parameter != label.written_name(spellings)) {
      fail remarks.refusal(
        items[label.item].start,
        "your parameter `{label.as_typed(items)}` clashes with the glossary, but this label could "
          + "be for another function. The parameter needs another name",
      )
    }
  }
}

// Fails at a label that isn't in Python's spelling, if `super()` may take it outside the program.
// No outside function has a keyword for a parameter.
fn check_super(names: Names, items: [Item], spellings: [Text?], words: Glossary) {
  for label in names.all {
    reach = names.labels.reach_of(label) else continue
    if not reach.is_untold() { continue }
    python = label.merged_name(words)
    if label.written_name(spellings) != python and grammar.is_operand(python) {
      fail remarks.refusal(
        items[label.item].start,
        "your parameter `{label.as_typed(items)}` clashes with the glossary, but `super()` could "
          + "reach your method or one from outside the program. The parameter needs another name",
      )
    }
  }
}

// As the student wrote it, apart from a glossary word's marks.
fn spelling_of(use: Use, items: [Item], words: Glossary) -> Text {
  typed = use.as_typed(items)
  if use.is_translated {
    glossary.key_of(typed)
  } else {
    words.common_spelling(unicode.nfkc(typed))
  }
}
