// Gives a glossary word that stays in Cree one set of marks. To the student, `mâmawi` and `māmawi`
// are one name, but Python would take them for two.
import unicode
import ./glossary { Glossary }
import ./name_uses { Use }
import ./names { Names }
import ./reading { Item }
import ./remarks { Refusal }
import ./scopes { module_scope }

// `spellings` has what's written in place of each item. Fails if marks that differ can't be
// changed.
pub fn made_alike(
  names: Names,
  items: [Item],
  take spellings: List<Text?>,
  words: Glossary,
) -> List<Text?> {
  // **Only a glossary word is touched,** and it's still that word.
  claim if succeeds { only_marks_differ(old spellings, result, items, words) }

  kept = kept_words(names, items, words)
  chosen = choose(kept, items)
  for word in kept {
    if word.is_fixed { continue }
    spelling = chosen.get(word.group) else panic("every group has a spelling")
    if not is_one_name(word.typed, spelling) { spellings[word.item] = spelling }
  }

  for index, fields in names.field_labels {
    if field_with_other_marks(items[index], fields, words) is some(field) {
      spellings[index] = field
    }
  }

  spellings
}

// A label of `format` has to be spelled just as the field that it fills.
fn field_with_other_marks(label: Item, fields: [Text], words: Glossary) -> Text? {
  claim if succeeds and result is some(field) { words.is_same_entry(label.text, field) }

  match fields.filter(field => words.is_same_entry(label.text, field)).sorted() {
    [] => none
    [field] => if is_one_name(label.text, field) { none } else { field }
    [first, second, ..] => fail two_names(label, first, second)
  }
}

fn two_names(place: Item, first: Str, second: Str) -> Refusal {
  remarks.refusal(
    place.start,
    "Python would take `{first}` and `{second}` for two names, and strings and imports are never "
      + "changed. Type the same marks in both",
  )
}

spec fn only_marks_differ(before: [Text?], after: [Text?], items: [Item], words: Glossary) -> Bool {
  after.size == before.size and every i, spelling in after {
    spelling == before[i]
      or (spelling is some(text)
        and items.get(i) is some(item)
        and words.is_same_entry(item.text, text))
  }
}

fn is_one_name(first: Str, second: Str) -> Bool {
  first == second or unicode.nfkc(first) == unicode.nfkc(second)
}

// The uses of one entry that have to be spelled alike: a variable's, or with no home, those of its
// members and labels. Which of those belong together is only settled as the program runs.
data Group { key: Text, home: Int? }

// A word is fixed if it's in an f-string, or is another module's name for something.
data Word { group: Group, item: Int, typed: Text, is_fixed: Bool }

fn kept_words(names: Names, items: [Item], words: Glossary) -> List<Word> {
  uses = names.all.filter(use => {
    not use.is_translated
      and words.by_key.has(glossary.key_of(use.as_typed(items)))
      and (use.mention.role != :imported or use.mention.binds())
  })

  tied = tied_to_members(names, uses)
  uses.map(use => {
    (typed, home) = (use.as_typed(items), home_of(names, use))
    key = glossary.key_of(typed)
    group = Group { key, home: if tied.has(Group { key, home }) { none } else { home } }
    is_fixed = use.typed_in_string is not none or use.mention.role == :imported
    Word { group, item: use.item, typed, is_fixed }
  })
}

// A variable's function or module. It's none for a member or a label.
fn home_of(names: Names, use: Use) -> Int? {
  if use.mention.role is :attribute | :label { return none }
  home = names.variables.scope_of_variable(use)
  if names.scopes.is_class(home) { none } else { home }
}

// A label may mean a parameter, and in a class's body, `x = x` reads the module's variable.
fn tied_to_members(names: Names, uses: [Use]) -> Set<Group> {
  labels = Set.of(uses.filter(use => use.mention.role == :label).map(use => use.mention.name))
  var tied = Set<Group>()
  for use in uses {
    (mention, home) = (use.mention, home_of(names, use))
    if mention.role == :parameter and labels.has(mention.name) {
      tied.add(Group { key: mention.name, home })
    } else if mention.role == :variable and mention.action is :reads | :updates and home is none {
      tied.add(Group { key: mention.name, home: module_scope })
    }
  }

  tied
}

// Each group is spelled as its fixed words are, or else as its first.
fn choose(kept: [Word], items: [Item]) -> Map<Group, Text> {
  // **No spelling is invented,** and none is at odds with a string or an import.
  claim if succeeds {
    are_typed(result, kept) and every word in kept { is_served(word, result) }
  }

  var chosen = Map<Group, Text>()
  for index, word in kept {
    invariant are_typed(chosen, kept)
    invariant every each in kept[..index] { not each.is_fixed or is_served(each, chosen) }

    if not word.is_fixed { continue }
    spelling = chosen.get_or_insert(word.group, word.typed)
    if not is_one_name(word.typed, spelling) {
      fail two_names(items[word.item], word.typed, spelling)
    }
  }

  for index, word in kept {
    invariant are_typed(chosen, kept)
    invariant every i, each in kept {
      if each.is_fixed or i < index { is_served(each, chosen) }
    }

    if not chosen.has(word.group) { chosen[word.group] = word.typed }
  }

  chosen
}

spec fn are_typed(chosen: Map<Group, Text>, kept: [Word]) -> Bool {
  every group, spelling in chosen {
    any word in kept { word.group == group and word.typed == spelling }
  }
}

spec fn is_served(word: Word, chosen: Map<Group, Text>) -> Bool {
  chosen.get(word.group) is some(spelling)
    and if word.is_fixed { unicode.nfkc(word.typed) == unicode.nfkc(spelling) }
}
