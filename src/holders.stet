// Finds the function that a label belongs to, and the class that an attribute does. Python settles
// that as it runs, so this goes by the names of functions and classes, and may not know.
import ./family
import ./name_uses { Use }
import ./names { Names }

// A function with a parameter of some name, or a class with a member of it.
pub data Holder {
  is_parameter: Bool,
  is_renamed: Bool,  // it has the name in the student's spelling, which gets a number
  has_word: Bool,    // it has the name under the glossary's word
}

pub type Holders {
  by_scope: Map<(Text, Int), Holder> = Map(),  // without what a class inherits
  by_name: Map<Text, Set<Holder>> = Map(),
  initializers: Map<Int, Int> = Map(),  // the scope of each class's `__init__`
}

// For a caller that only asks which functions and classes have a name, so none counts as renamed.
// `uses` has every use of the names that will be asked about.
pub fn Holders.of(names: Names, uses: [Use]) -> Holders {
  Holders.with_renames(names, uses, (_, _) => false)
}

// `renames` says whether the student's spelling of a name gets a number in a scope.
pub fn Holders.with_renames(names: Names, uses: [Use], renames: fn(Text, Int) -> Bool) -> Holders {
  var holders = Holders {}
  for index, scope in names.scopes.all {
    if scope.name == "__init__" and scope.parent is some(class) {
      holders.initializers[class] = index
    }
  }

  for use in uses {
    name = use.mention.name
    for scope in scopes_given(names, use) {
      blank = Holder {
        is_parameter: names.scopes.is_function(scope),
        is_renamed: false,
        has_word: false,
      }

      edit holder = holders.by_scope.get_or_insert((name, scope), blank)
      if use.is_translated {
        holder.has_word = true
      } else {
        holder.is_renamed = renames(name, scope)
      }
    }
  }

  for (name, scope) in holders.by_scope.keys() {
    holder = holders.holder_at(names, name, scope) else panic("this scope has the name")
    holders.by_name.get_or_insert(name, Set()).add(holder)
  }

  holders
}

// The function that the use gives a parameter, or the classes that it gives a member.
fn scopes_given(names: Names, use: Use) -> List<Int> {
  mention = use.mention
  if not use.gives_value { return [] }
  if mention.role == :attribute { return names.owners.classes_of(use.mention, names.scopes) }
  if mention.role == :parameter or names.scopes.is_class(mention.scope) {
    [mention.scope]
  } else {
    []
  }
}

// Whether an attribute's class is known, and either has that member or has none from outside.
pub fn Holders.is_own_member(self, names: Names, attribute: Use, extending: Set<Int>) -> Bool {
  owners = names.owners.classes_of(attribute.mention, names.scopes)
  not owners.is_empty() and owners.all(class => {
    not extending.has(class) or @holder_at(names, attribute.mention.name, class) is not none
  })
}

fn Holders.holder_at(self, names: Names, name: Text, scope: Int) -> Holder? {
  parts =
    family.possible_lineage(names.scopes, scope).filter_map(each => @by_scope.get((name, each)))
  Holder {
    is_parameter: (try parts.first()).is_parameter,
    is_renamed: parts.any(part => part.is_renamed),
    has_word: parts.any(part => part.has_word),
  }
}

// The holders that a label or an attribute is known to be among. It's empty if that isn't known.
pub fn Holders.known_for(self, names: Names, use: Use) -> List<Holder> {
  name = use.mention.name
  if use.mention.role == :attribute {
    return names.owners.classes_of(use.mention, names.scopes)
      .filter_map(class => @holder_at(names, name, class))
  }

  // A label that was followed has to suit every method that it may reach.
  if names.labels.reach_of(use) is some(reach) and not reach.scopes.is_empty() {
    reached = reach.scopes.filter_map(scope => @holder_at(names, name, scope))
    return if reached.size == reach.scopes.size { reached } else { [] }
  }

  names.scopes.named(use.mention.call?.callee).filter_map(scope => {
    initializers =
      family.possible_lineage(names.scopes, scope).filter_map(class => @initializers.get(class))
    parameters = initializers.filter_map(each => @by_scope.get((name, each)))
    parameters.first() else @holder_at(names, name, scope)
  })
}

// Every kind of holder in the program that a label or an attribute could have.
pub fn Holders.possible_for(self, use: Use) -> List<Holder> {
  all = @by_name.get(use.mention.name) else return []
  all.keys().filter(holder => use.mention.role == :label or not holder.is_parameter)
}
