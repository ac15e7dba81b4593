// Decides where a glossary word and its Python spelling are two names, and what's renamed for that.
import ./holders { Holder, Holders }
import ./names { Names, Use }
import ./python { Python }
import ./reading { Item }
import ./remarks

// The uses to rename, so that no translated word is taken for one of the student's own names. A
// translated word that does mean such a name is renamed with it, and comes after the others.
pub fn find(names: Names, items: [Item]) -> List<Use> {
  clashes = Clashes.of(names)
  involved = names.all.filter(use => clashes.names.has(use.mention.name))
  for use in involved {
    if clashes.is_lost_import(names, use) {
      fail remarks.refusal(
        items[use.item].start,
        "`{use.mention.name}` is both imported and your own name. Choose another name",
      )
    }
  }

  if involved.is_empty() { return [] }
  holders = Holders.of(names, involved, (name, scope) => clashes.renames(names, name, scope))
  renamed = involved.filter(use => {
    if use.mention.role is not :label | :attribute { return clashes.renames_variable(names, use) }
    clashes.renames_by_holder(names, holders, use) else fail remarks.refusal(
      items[use.item].start,
      "your name `{use.mention.name}` has to change in one function or class and not in another, "
        + "and this could belong to either. Choose another name",
    )
  })

  renamed.sorted_by(use => use.is_translated)
}

// A variable of the student's is given by its name and its scope.
type Clashes {
  names: Set<Text> = Set(),
  in_members: Set<Text> = Set(),             // the names that are renamed in classes too
  apart: Set<(Text, Int)> = Set(),           // seen by a glossary word that means something else
  joined: Set<(Text, Int)> = Set(),          // meant by a glossary word
  joined_items: Set<Int> = Set(),            // those words
  hidden_aliases: Set<(Text, Int)> = Set(),  // meant by a word from behind another variable
}

fn Clashes.of(names: Names) -> Clashes {
  builtins = Set.of(Python.builtin_names())
  var clashes = Clashes {}
  for use in names.all {
    if use.is_translated { clashes.add_word(names, use, builtins) }
  }

  // A label may stand for a parameter or a class's field, so those are renamed together, unless a
  // glossary word after a dot may mean the field.
  after_dots = names.all.filter(use => use.is_translated and use.mention.role == :attribute)
  meant = Set.of(after_dots.map(use => use.mention.name))
  for use in names.all {
    name = use.mention.name
    is_own_label = use.mention.role == :label and names.is_own(use)
    if is_own_label and clashes.names.has(name) and not meant.has(name) {
      clashes.in_members.add(name)
    }
  }

  clashes
}

fn Clashes.add_word(edit self, names: Names, word: Use, builtins: Set<Text>) {
  name = word.mention.name
  if names.shares_class(word) {
    @names.add(name)
    @in_members.add(name)
  }

  if names.bypasses_parameter(word) {
    @names.add(name)
    @apart.add((name, word.mention.scope))
  }

  home = names.own_home_of(word) else return
  has_other_value = names.has_star_import
    or names.home_of(word) is not none
    or (builtins.has(name) and names.sees_builtins(word))
  if not has_other_value {
    // `import x as name` is the program's own value for that name, which the word may mean too.
    seen = names.import_seen_by(word)
    alias_home = if seen is some(alias) and names.is_own(alias) {
      names.home_of(alias)
    } else {
      none
    }

    if seen is none or alias_home == home {
      @joined.add((name, home))
      @joined_items.add(word.item)
      return
    }

    if alias_home is some(scope) {
      @joined.add((name, scope))
      @hidden_aliases.add((name, scope))
    }
  }

  @names.add(name)
  @apart.add((name, home))
  if names.scopes[home].is_class { @in_members.add(name) }
}

// Whether the use imports a name that's being renamed, and that has to keep its spelling.
fn Clashes.is_lost_import(self, names: Names, use: Use) -> Bool {
  if use.mention.action != :imports or use.is_translated { return false }
  if use.mention.role == :imported { return true }
  alias = (use.mention.name, names.home_of(use) else return false)
  @hidden_aliases.has(alias) and @apart.has(alias)
}

// Whether the student's variable, parameter or member of that scope gets a number.
fn Clashes.renames(self, names: Names, name: Text, scope: Int) -> Bool {
  if names.scopes[scope].is_class { return @in_members.has(name) }
  @apart.has((name, scope)) or not @joined.has((name, scope))
}

fn Clashes.renames_variable(self, names: Names, use: Use) -> Bool {
  (names.is_own(use) or @joined_items.has(use.item))
    and names.own_home_of(use) is some(home)
    and @renames(names, use.mention.name, home)
}

// Whether a label or an attribute is renamed, or none if that depends on what the program does.
fn Clashes.renames_by_holder(self, names: Names, holders: Holders, use: Use) -> Bool? {
  is_label = use.mention.role == :label
  may_be_own = if use.is_translated {
    not is_label or names.calls_own(use)
  } else {
    names.is_own(use)
  }

  if not may_be_own or holders.has_builtin_owner(use) { return false }

  var candidates = holders.known_for(names, use)
  if candidates.is_empty() {
    candidates = holders.possible_for(use)
    if candidates.is_empty() {
      return not use.is_translated and @in_members.has(use.mention.name)
    }

    // The word may be for a member of something else altogether, such as a list's `count`.
    if use.is_translated and not is_label {
      candidates.push(Holder { is_parameter: false, is_renamed: false, has_word: true })
    }
  }

  answers =
    candidates.map(holder => holder.is_renamed and not (use.is_translated and holder.has_word))
  if answers.has(not answers[0]) { none } else { answers[0] }
}
