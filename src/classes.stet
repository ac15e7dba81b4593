// Tells what the program's classes inherit from. It goes by their names.
import ./names { Names }

// A scope, and then each of the program's classes that it inherits from.
pub fn lineage_of(names: Names, scope: Int) -> List<Int> {
  var found: List<Int> = [scope], next = 0
  while next < found.size {
    for base in names.scopes.all[found[next]].bases {
      for class in names.scopes.classes_named(base) { found.push_unique(class) }
    }

    next += 1
  }

  found
}

// The classes that have a base from outside the program, at any remove, and those that they inherit
// from.
pub fn with_outside_members(names: Names) -> Set<Int> {
  var found = Set<Int>()
  for class, scope in names.scopes.all {
    if not scope.is_class { continue }
    lineage = lineage_of(names, class)
    if lineage.any(each => has_outside_base(names, each)) { found.extend(lineage) }
  }

  found
}

// Every class has `object` as a base, whether or not it says so.
fn has_outside_base(names: Names, class: Int) -> Bool {
  names.scopes.all[class].base_roots.any(root => {
    name = root else return true
    is_own = names.scopes.classes_named(name).any(other => other != class)
    names.owners.imported.has(name) or not (is_own or name == "object")
  })
}
