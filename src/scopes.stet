// A program's module, functions and classes. Each is given by its index.
import ./python { Scope }

pub const module_scope = 0

pub type Scopes { pub readonly all: List<Scope>, by_name: Map<Text, List<Int>> }
  claim python.are_nested(@all)

pub fn Scopes.of(take all: List<Scope>) -> Scopes {
  proved require python.are_nested(all)
  claim result.all.size == (old all).size

  var by_name = Map<Text, List<Int>>()
  for index, scope in all {
    if scope.name is some(name) { by_name.get_or_insert(name, []).push(index) }
  }

  Scopes { all, by_name }
}

pub fn Scopes.is_class(self, scope: Int) -> Bool { @all[scope].is_class }

// A lambda and a comprehension are functions too.
pub fn Scopes.is_function(self, scope: Int) -> Bool {
  scope != module_scope and not @is_class(scope)
}

// The nearest class's scope, or else the module's.
pub fn Scopes.class_around(self, scope: Int) -> Int {
  var at = scope
  while not @is_class(at) and @all[at].parent is some(parent) { at = parent }
  at
}

pub fn Scopes.is_in_class(self, scope: Int) -> Bool { @is_class(@class_around(scope)) }

// Every function and class of that name, wherever it's defined.
pub fn Scopes.named(self, name: Text?) -> [Int] {
  from self

  @by_name.get(name else return []) else []
}

pub fn Scopes.classes_named(self, name: Text?) -> List<Int> {
  @named(name).filter(scope => @is_class(scope))
}
