// Decides where a glossary word and its Python spelling are two names, and what's renamed for that.
import ./names { Names, Use }
import ./python { Python }
import ./reading { Item }
import ./remarks

// The uses to rename, so that no translated word is taken for one of the student's own names. A
// translated word that does mean such a name is renamed with it, and comes after the others.
pub fn find(names: Names, items: [Item]) -> List<Use> {
  clashes = Clashes.of(names)
  involved = names.all.filter(use => clashes.names.has(use.mention.name))
  for use in involved {
    if clashes.is_lost_import(use) {
      fail remarks.refusal(
        items[use.item].start,
        "`{use.mention.name}` is both imported and your own name. Choose another name",
      )
    }
  }

  involved.filter(use => clashes.renames(names, use)).sorted_by(use => use.is_translated)
}

// A variable of the student's is given by its name and its scope.
type Clashes {
  names: Set<Text> = Set(),
  in_members: Set<Text> = Set(),     // the names that are renamed in classes too
  apart: Set<(Text, Int)> = Set(),   // seen by a glossary word that means something else
  joined: Set<(Text, Int)> = Set(),  // meant by a glossary word
  joined_items: Set<Int> = Set(),    // those words
  hidden_imports: Set<Int> = Set(),  // by item, each that's meant where a variable hides it
}

fn Clashes.of(names: Names) -> Clashes {
  builtins = Set.of(Python.builtin_names())
  var clashes = Clashes {}
  for use in names.all {
    if use.is_translated { clashes.add_word(names, use, builtins) }
  }

  // A label may stand for a parameter or a class's field, so those have to be renamed together.
  for use in names.all {
    name = use.mention.name
    if use.mention.role == :label and clashes.names.has(name) and names.is_own(use) {
      clashes.in_members.add(name)
      clashes.joined.retain(((joined, _)) => joined != name)
    }
  }

  clashes
}

fn Clashes.add_word(edit self, names: Names, word: Use, builtins: Set<Text>) {
  name = word.mention.name
  if names.shares_class(word) {
    @names.add(name)
    @in_members.add(name)
  }

  home = names.own_home_of(word) else return
  has_other_value = names.has_star_import
    or names.home_of(word) is not none
    or (builtins.has(name) and names.sees_builtins(word))
  if not has_other_value {
    // `import x as name` is the program's own value for that name, and so isn't something else.
    seen = names.import_seen_by(word)
    if seen is none
        or (seen is some(alias) and names.is_own(alias) and names.home_of(alias) == home) {
      @joined.add((name, home))
      @joined_items.add(word.item)
      return
    }

    if seen is some(hidden) { @hidden_imports.add(hidden.item) }
  }

  @names.add(name)
  @apart.add((name, home))
  if names.scopes[home].is_class { @in_members.add(name) }
}

// Whether the use imports a name that's being renamed, and that has to keep its spelling.
fn Clashes.is_lost_import(self, use: Use) -> Bool {
  use.mention.action == :imports
    and not use.is_translated
    and (use.mention.role == :imported or @hidden_imports.has(use.item))
}

fn Clashes.renames(self, names: Names, use: Use) -> Bool {
  name = use.mention.name
  if not names.is_own(use) and not @joined_items.has(use.item) { return false }

  home = names.own_home_of(use) else return @in_members.has(name)
  if names.scopes[home].is_class { return @in_members.has(name) }
  @apart.has((name, home)) or not @joined.has((name, home))
}
