// Records what a program calls to give its names their values, such as `A` in `a = A()`.
import ./python { Mention }
import ./scopes { Scopes }

// The key decides which bindings are taken together. A value that isn't a call has no maker.
pub type Makers<K: Key + Copy> { by_key: Map<K, Set<Text?>> = Map() }

pub fn Makers.new<K: Key + Copy>() -> Makers<K> { Makers {} }

pub fn Makers.add(edit self, key: K, binding: Mention) {
  from key

  @by_key.get_or_insert(key, Set()).add(binding.maker)
}

pub fn Makers.has(self, key: K) -> Bool { @by_key.has(key) }

// Whether the key is given a value, and each of its values has a maker that passes the test.
pub fn Makers.are_all(self, key: K, passes: fn(Str) -> Bool) -> Bool {
  @by_key.get(key) is some(makers) and makers.all(maker => maker is some(name) and passes(name))
}

// The program's classes that make the key's values. It's empty unless they make them all.
pub fn Makers.classes_of(self, key: K, scopes: Scopes) -> List<Int> {
  makers = @by_key.get(key) else return []
  made = makers.map(maker => scopes.classes_named(maker))
  if made.any(each => each.is_empty()) { [] } else { made.flat_map(each => each) }
}
