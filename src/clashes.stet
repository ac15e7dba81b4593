// Decides where a glossary word and its Python spelling are two names, and what's renamed for that.
import ./holders { Holder, Holders }
import ./name_uses { Use }
import ./names { Names }
import ./reading { Item }
import ./remarks

// The uses to rename, so that no translated word is taken for one of the student's own names. A
// translated word that does mean such a name is renamed with it, and comes after the others.
pub fn find(names: Names, items: [Item]) -> List<Use> {
  // **Two names aren't mixed up.** Where a glossary word sees a student's variable, and has
  // something else to mean, every use of the variable is renamed and the word isn't.
  claim every word in names.all {
    every own in names.all {
      if succeeds and sees(names, word, own) and has_other_meaning(names, word) {
        result.has(own) and not result.has(word)
      }
    }
  }

  // **One name isn't split.** Where it has nothing else to mean, both are renamed or neither is.
  claim every word in names.all {
    every own in names.all {
      if succeeds and sees(names, word, own) and not has_other_meaning(names, word) {
        result.has(own) == result.has(word)
      }
    }
  }

  // A variable in Python's spelling that the program gave no value, such as a built-in, is kept.
  claim every use in names.all {
    if succeeds
        and is_variable(use)
        and not use.is_translated
        and names.variables.home_of(use) is none {
      not result.has(use)
    }
  }

  clashes = Clashes.of(names)
  involved = names.all.filter(use => clashes.names.has(use.mention.name))
  for use in involved {
    if clashes.is_lost_import(names, use) {
      fail remarks.refusal(
        items[use.item].start,
        "`{use.mention.name}` is both imported and your own name. Choose another name",
      )
    }
  }

  renamed = clashes.renamed_among(names, involved, items)
  prove every use in names.all {
    if is_variable(use) {
      renamed.has(use)
        == (clashes.names.has(use.mention.name) and clashes.renames_variable(names, use))
    }
  }

  renamed.sorted_by(use => use.is_translated)
}

// The names that get a number wherever the student gives them to a member in Python's spelling.
pub fn renamed_members(names: Names) -> Set<Text> { Clashes.of(names).in_members }

spec fn is_variable(use: Use) -> Bool { use.mention.role is :variable | :parameter }

// Whether `word` is a glossary word that can see the variable that `own` spells in Python.
spec fn sees(names: Names, word: Use, own: Use) -> Bool {
  require word.mention.scope < names.scopes.all.size and own.mention.scope < names.scopes.all.size

  word.is_translated
    and is_variable(word)
    and not own.is_translated
    and is_variable(own)
    and own.mention.name == word.mention.name
    and names.variables.home_of(own) is some(home)
    and names.variables.own_home_of(word) == home
}

// These are README.md's cases. An `import x as name` that is the variable isn't something else.
spec fn has_other_meaning(names: Names, word: Use) -> Bool {
  require word.mention.scope < names.scopes.all.size

  (names.variables.builtins.has(word.mention.name)
      and names.variables.sees_builtins(word)
      and not names.variables.is_running_total(word))
    or (names.variables.import_seen_by(word) is some(seen)
      and not (names.is_own(seen)
        and names.variables.home_of(seen) == names.variables.own_home_of(word)))
    or names.variables.home_of(word) is not none
    or names.variables.has_star_import
}

// A variable of the student's is given by its name and its scope.
type Clashes {
  names: Set<Text> = Set(),
  in_members: Set<Text> = Set(),             // the names that are renamed in classes too
  apart: Set<(Text, Int)> = Set(),           // seen by a glossary word that means something else
  joined: Set<(Text, Int)> = Set(),          // meant by a glossary word
  hidden_aliases: Set<(Text, Int)> = Set(),  // meant by a word from behind another variable
}

// Whether the student's variable is marked for renaming, if the word sees it and means another.
spec fn Clashes.separates(self, names: Names, word: Use) -> Bool {
  require word.mention.scope < names.scopes.all.size

  if word.is_translated
      and names.variables.own_home_of(word) is some(home)
      and has_other_meaning(names, word) {
    name = word.mention.name
    @names.has(name)
      and @apart.has((name, home))
      and (names.scopes.all.get(home)?.is_class == false or @in_members.has(name))
  }
}

fn Clashes.of(names: Names) -> Clashes {
  claim every word in names.all { result.separates(names, word) }

  var clashes = Clashes {}
  for index, use in names.all {
    invariant every word in names.all[..index] { clashes.separates(names, word) }

    if use.is_translated { clashes.add_word(names, use) }
  }

  // A label may stand for a parameter or a class's field, so those are renamed together, unless a
  // glossary word after a dot may mean the field.
  after_dots = names.all.filter(use => use.is_translated and use.mention.role == :attribute)
  meant = Set.of(after_dots.map(use => use.mention.name))
  for use in names.all {
    name = use.mention.name
    is_own_label = use.mention.role == :label and names.is_own(use)
    if is_own_label and clashes.names.has(name) and not meant.has(name) {
      clashes.in_members.add(name)
    }
  }

  clashes
}

fn Clashes.add_word(edit self, names: Names, word: Use) {
  proved require word.mention.scope < names.scopes.all.size
  claim @separates(names, word)
  claim every name in old @names { @names.has(name) }
  claim every name in old @in_members { @in_members.has(name) }
  claim every variable in old @apart { @apart.has(variable) }

  name = word.mention.name
  if names.variables.shares_class(word) {
    @names.add(name)
    @in_members.add(name)
  }

  if names.variables.bypasses_parameter(word) {
    @names.add(name)
    @apart.add((name, word.mention.scope))
  }

  home = names.variables.own_home_of(word) else return
  if is_joined(names, word) {
    @joined.add((name, home))
    return
  }

  if not has_other_value(names, word) and alias_home(names, word) is some(scope) {
    @joined.add((name, scope))
    @hidden_aliases.add((name, scope))
  }

  @names.add(name)
  @apart.add((name, home))
  if names.scopes.is_class(home) { @in_members.add(name) }
}

// Whether a glossary word means the student's variable that it sees.
fn is_joined(names: Names, word: Use) -> Bool {
  home = names.variables.own_home_of(word) else return false
  not has_other_value(names, word)
    and (names.variables.import_seen_by(word) is none or alias_home(names, word) == home)
}

fn has_other_value(names: Names, word: Use) -> Bool {
  names.variables.has_star_import
    or names.variables.home_of(word) is not none
    or (names.variables.builtins.has(word.mention.name)
      and names.variables.sees_builtins(word)
      and not names.variables.is_running_total(word))
}

// `import x as name` is the program's own value for that name, which a word may mean too.
fn alias_home(names: Names, word: Use) -> Int? {
  alias = try names.variables.import_seen_by(word)
  if names.is_own(alias) { names.variables.home_of(alias) } else { none }
}

// Whether the use imports a name that's being renamed, and that has to keep its spelling.
fn Clashes.is_lost_import(self, names: Names, use: Use) -> Bool {
  if use.mention.action != :imports or use.is_translated { return false }
  if use.mention.role == :imported { return true }
  alias = (use.mention.name, names.variables.home_of(use) else return false)
  @hidden_aliases.has(alias) and @apart.has(alias)
}

fn Clashes.renamed_among(self, names: Names, uses: [Use], items: [Item]) -> List<Use> {
  proved require every use in uses { use.mention.scope < names.scopes.all.size }
  claim if succeeds {
    every use in result {
      uses.has(use) and if is_variable(use) { @renames_variable(names, use) }
    }
  }

  claim if succeeds {
    every use in uses {
      if is_variable(use) and @renames_variable(names, use) { result.has(use) }
    }
  }

  if uses.is_empty() { return [] }
  holders = Holders.with_renames(names, uses, (name, scope) => @renames(names, name, scope))
  uses.filter(use => {
    if use.mention.role is not :label | :attribute { return @renames_variable(names, use) }
    @renames_by_holder(names, holders, use) else fail remarks.refusal(
      items[use.item].start,
      "your name `{use.mention.name}` has to change in one function or class and not in another, "
        + "and this could belong to either. Choose another name",
    )
  })
}

// Whether the student's variable, parameter or member of that scope gets a number.
fn Clashes.renames(self, names: Names, name: Text, scope: Int) -> Bool {
  if names.scopes.is_class(scope) { return @in_members.has(name) }
  @apart.has((name, scope)) or not @joined.has((name, scope))
}

fn Clashes.renames_variable(self, names: Names, use: Use) -> Bool {
  require use.mention.scope < names.scopes.all.size
  claim never panics
  claim terminates

  (names.is_own(use) or (use.is_translated and is_joined(names, use)))
    and names.variables.own_home_of(use) is some(home)
    and @renames(names, use.mention.name, home)
}

// Whether a label or an attribute is renamed, or none if that depends on what the program does.
fn Clashes.renames_by_holder(self, names: Names, holders: Holders, use: Use) -> Bool? {
  is_label = use.mention.role == :label
  may_be_own = if use.is_translated {
    not is_label or names.labels.calls_own(use)
  } else {
    names.is_own(use)
  }

  if not may_be_own or names.owners.is_outside(use.mention) { return false }

  var candidates = holders.known_for(names, use)
  if candidates.is_empty() {
    candidates = holders.possible_for(use)
    if candidates.is_empty() {
      return not use.is_translated and @in_members.has(use.mention.name)
    }

    // The word may be for a member of something else altogether, such as a list's `count`.
    if use.is_translated and not is_label {
      candidates.push(Holder { is_parameter: false, is_renamed: false, has_word: true })
    }
  }

  answers =
    candidates.map(holder => holder.is_renamed and not (use.is_translated and holder.has_word))
  if answers.has(not answers[0]) { none } else { answers[0] }
}
