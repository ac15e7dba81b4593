// Finds the names that an f-string would split in two. A word that's in one stays in Cree, and so
// parts from the other spellings that it would have been one name with.
import ./clashes
import ./family { Family }
import ./faults { Fault }
import ./glossary { Glossary }
import ./makers { Makers }
import ./kept_words { Kept, Reason }
import ./name_uses { Use }
import ./names { Names }
import ./order { Reads }
import ./python { Mention }
import ./reading { Item }
import ./remarks

// `names` is the program with every word translated, and `kept` has the items that won't be.
pub fn first(names: Names, items: [Item], kept: Kept, words: Glossary) -> Fault? {
  parts = parts_of(names, items, kept, words)
  if parts.is_empty() { return none }

  places = Places.of(names)
  var groups = Map<(Text, Int), List<Part>>()
  for part in parts {
    for scope in places.of_use(names, part.use) {
      groups.get_or_insert((part.use.mention.name, scope), []).push(part)
    }
  }

  renamed = clashes.renamed_members(names)
  var splits = List<Fault>()
  for (name, scope), group in groups {
    // A renamed member is another name than one that the glossary's word gives a value.
    is_apart = names.scopes.is_class(scope) and renamed.has(name) and gives_word_own_value(group)
    joined = group.filter(part => {
      (part.use.is_translated or not is_apart) and not is_replaced_import(part, group, items)
    })

    if split_of(joined, items, words) is some(split) { splits.push(split) }
  }

  faults.first(splits)
}

// A use as it would be read outside any string, and the glossary's key for it if it stays in Cree.
data Part { use: Use, cree: Text?, would_hide: Bool = false }

// The uses, in any spelling, of each word that stays in Cree for a string. A word is left out if
// it's written out in just one way.
fn parts_of(names: Names, items: [Item], kept: Kept, words: Glossary) -> List<Part> {
  var keys = Set<Text>(), meanings = Set<Text>()
  for index, reason in kept.reasons {
    if reason != :for_string { continue }
    keys.add(items[index].key())
    meanings.add(items[index].python())
  }

  var parts = List<Part>()
  for use in names.all {
    name = use.mention.name
    if meanings.has(name) {
      reason = kept.reasons.get(use.item)
      cree = reason.map(_ => use.key(items))
      parts.push(Part { use, cree, would_hide: reason == Reason.would_hide })
    } else if keys.has(name) and names.variables.home_of(use) is none {
      parts.push(Part { use: use.outside_string(words), cree: name })
    }
  }

  var spellings = Map<Text, Set<Text?>>()
  for part in parts {
    spellings.get_or_insert(part.use.mention.name, Set()).add(part.cree)
  }

  parts.retain(part => spellings.get(part.use.mention.name)?.size != 1)
  parts
}

// A value that needs the old one is only an update, even if it's an f-string that reads the old
// one.
fn gives_word_own_value(group: [Part]) -> Bool {
  var reads = Reads()
  for part in group { reads.add(part.use.mention, part.use.is_translated) }
  group.any(part => {
    part.use.is_translated
      and part.use.gives_value
      and not reads.come_before(part.use.mention, true)
  })
}

// An imported word is always translated. That's no split if the same word surely gets a new value.
fn is_replaced_import(part: Part, group: [Part], items: [Item]) -> Bool {
  imported = part.use.mention
  imported.role == :imported and group.any(later => {
    later.gives_value()
      and later.cree == part.use.key(items)
      and later.use.mention.offset > imported.offset
      and imported.branch is none
  })
}

fn Part.gives_value(self) -> Bool { @use.gives_value and @use.mention.action != :updates }

// The parts are one name. Its error is at the first value of a spelling that isn't the f-string's.
fn split_of(parts: [Part], items: [Item], words: Glossary) -> Fault? {
  if parts.any(part => part.would_hide) { return none }

  quoted = Set.of(parts.filter(part => part.use.mention.in_string).map(part => part.cree))
  shown = try parts.min_by(part => (part.cree is none, not quoted.has(part.cree)))
  others = parts.filter(part => part.cree != shown.cree)
  other = try others.min_by(part => (not part.gives_value(), not part.use.mention.binds()))

  (word, typed) = (shown.use.as_typed(items), other.use.as_typed(items))
  spelling = if words.is_same_entry(word, typed) { other.use.mention.name[..] } else { typed }
  message =
    "`{spelling}` and `{word}` are one name, but `{word}` stays in Cree for an f-string, so "
      + "Python would take them for two. Spell them alike, or choose another name"
  has_two_values =
    other.gives_value() and parts.any(part => part.cree == shown.cree and part.gives_value())
  Fault {
    kind: if has_two_values { :split_values } else { :split_use },
    error: remarks.error(items[other.use.item].start, message),
  }
}

type Places {
  family: Family,
  // By name and scope. This tells more owners than `Owners.makers` does, since another function's
  // variable of the same name doesn't count. Nor does a member, or a glossary word's variable.
  makers: Makers<(Text, Int)> = Makers(),
}

fn Places.of(names: Names) -> Places {
  var places = Places { family: Family.of(names.all, names.scopes, names.owners) }
  for use in names.all {
    if use.is_translated or not use.mention.binds() or use.mention.role == :attribute { continue }
    variable = (use.mention.name, names.variables.scope_of_variable(use))
    places.makers.add(variable, use.mention)
  }

  places
}

// The scope of the glossary word's variable that a use means, or for a member, each class whose
// objects it may belong to.
fn Places.of_use(self, names: Names, use: Use) -> List<Int> {
  if use.mention.role == :attribute { return @of_attribute(names, use) }

  // Python's spelling means the glossary word's variable, if it has nothing else to mean.
  is_member = not use.is_translated and names.variables.is_member(use)
  if not use.is_translated and not is_member and has_meaning_of_its_own(names, use) { return [] }
  word = Use { ..use, is_translated: not is_member }
  home = names.variables.home_of(word) else return []
  scope = names.variables.scope_of_variable(Use {
    ..word,
    mention: Mention { ..use.mention, scope: home },
  })

  if names.scopes.is_class(scope) { copy @family.heirs_of(scope) } else { [scope] }
}

// Between an f-string's braces, Python's spelling is the only way to write a built-in name.
fn has_meaning_of_its_own(names: Names, use: Use) -> Bool {
  names.variables.home_of(use) is not none
    or names.variables.import_seen_by(use) is not none
    or (use.mention.in_string and names.variables.builtins.has(use.mention.name))
}

fn Places.of_attribute(self, names: Names, use: Use) -> List<Int> {
  mention = use.mention
  is_class = mention.follows_self() or not names.scopes.classes_named(mention.owner).is_empty()
  owners = if not is_class and @owner_variable(names, use) is some(variable) {
    @makers.classes_of(variable, names.scopes)
  } else {
    names.owners.classes_of(use.mention, names.scopes)
  }

  // A variable that's reused for several classes may well be read in each one's own spelling.
  if owners.size > 1 and not mention.binds() { return [] }
  if is_class { owners.flat_map(class => copy @family.heirs_of(class)) } else { owners }
}

// The name and the scope of the variable before the dot, if the program sets it.
fn Places.owner_variable(self, names: Names, attribute: Use) -> (Text, Int)? {
  name = try attribute.mention.root
  if attribute.mention.owner != name { return none }
  owner = Use { ..attribute, mention: Mention { ..attribute.mention, name }, is_translated: false }
  variable = (name, names.variables.scope_of_variable(owner))
  if @makers.has(variable) { variable } else { none }
}
