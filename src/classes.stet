// Tells which of the program's classes an object has, and what those inherit from. It goes by their
// names, and gives a class as its scope.
import ./name_uses { Use }
import ./names { Names }

// The classes that an attribute's owner may have. That's known for `self.x`, `A.x` and `A().x`, and
// for `a.x` if `a` is only ever set as in `a = A()`.
pub fn of_owner(names: Names, attribute: Use) -> List<Int> {
  owner = attribute.mention.owner else return []
  if attribute.mention.follows_self() {
    class = names.scopes.class_around(attribute.mention.scope)
    return if names.scopes.is_class(class) { [class] } else { [] }
  }

  classes = names.scopes.classes_named(owner)
  if not classes.is_empty() { return classes }
  made_by(names, names.owners.makers.get(owner) else return [])
}

// The classes that are called by those names. It's empty unless all of them are classes.
pub fn made_by(names: Names, makers: Set<Text?>) -> List<Int> {
  made = makers.map(maker => names.scopes.classes_named(maker))
  if made.any(each => each.is_empty()) { [] } else { made.flat_map(each => each) }
}

// A scope, and then each of the program's classes that it inherits from.
pub fn lineage_of(names: Names, scope: Int) -> List<Int> {
  var found: List<Int> = [scope], next = 0
  while next < found.size {
    for base in names.scopes.all[found[next]].bases {
      for class in names.scopes.classes_named(base) { found.push_unique(class) }
    }

    next += 1
  }

  found
}

// The classes that have a base from outside the program, at any remove, and those that they inherit
// from.
pub fn with_outside_members(names: Names) -> Set<Int> {
  var found = Set<Int>()
  for class, scope in names.scopes.all {
    if not scope.is_class { continue }
    lineage = lineage_of(names, class)
    if lineage.any(each => has_outside_base(names, each)) { found.extend(lineage) }
  }

  found
}

// Every class has `object` as a base, whether or not it says so.
fn has_outside_base(names: Names, class: Int) -> Bool {
  names.scopes.all[class].base_roots.any(root => {
    name = root else return true
    is_own = names.scopes.classes_named(name).any(other => other != class)
    names.owners.imported.has(name) or not (is_own or name == "object")
  })
}
