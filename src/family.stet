// Works out what the program's classes inherit from. There are two questions, which read a base
// differently.
// - In what order does Python search a class's bases? `Family` answers that. It takes each base for
//   just one class, or else says that it's unknown.
// - Which classes might share their members? `possible_lineage` and `with_outside_members` answer
//   that. They take a base for every class of its name.
//
//   The base is                      In `Family`, it's    To the other two, it's
//   a class that's defined twice     the later one        both
//   a class that's also a variable   unknown              that class
//   a class that's also imported     unknown              that class, and an outside one
//   `m.A`, beside the program's `A`  outside              that class, and an outside one
//   the program's `A.Inner`          unknown              `Inner`
//   an expression, such as `f()`     unknown              outside
import ./name_uses { Use }
import ./owners { Owners }
import ./scopes { Scopes }

// A base is unknown if it's a variable or an expression, so it may be one of the program's or not.
pub type Ancestor = own(Int) | outside(Text) | unknown

pub type Family { lines: Map<Int, List<Ancestor>> = Map(), heirs: Map<Int, List<Int>> = Map() }

pub fn Family.of(all: [Use], scopes: Scopes, owners: Owners) -> Family {
  variables = Set.of(all.filter_map(use => {
    is_set = use.mention.action == :assigns and use.mention.role != :attribute
    if is_set { some(use.mention.name) } else { none }
  }))

  bases = List.filled_by(scopes.all.size, class => bases_of(scopes, owners, class, variables))
  var family = Family {}
  for class, scope in scopes.all {
    if not scope.is_class { continue }
    var line = List<Ancestor>(), seen = Set<Ancestor>()
    add_after_bases(:own(class), bases, edit line, edit seen)
    for ancestor in line {
      if ancestor is :own(each) { family.heirs.get_or_insert(each, []).push(class) }
    }

    family.lines[class] = line.reversed()
  }

  family
}

// The class and then its ancestors, from left to right, with each before its own bases.
pub fn Family.line_of(self, class: Int) -> [Ancestor] {
  @lines.get(class) else panic("every class has a line")
}

// The classes that have this one in their line, which includes itself.
pub fn Family.heirs_of(self, class: Int) -> [Int] {
  @heirs.get(class) else panic("every class is in its own line")
}

fn add_after_bases(
  ancestor: Ancestor,
  bases: [List<Ancestor>],
  edit line: List<Ancestor>,
  edit seen: Set<Ancestor>,
) {
  if seen.has(ancestor) { return }
  if ancestor != :unknown { seen.add(ancestor) }
  if ancestor is :own(class) {
    for base in reverse bases[class] { add_after_bases(base, bases, edit line, edit seen) }
  }

  line.push(ancestor)
}

// `object` is left out, since its methods take no labels.
fn bases_of(scopes: Scopes, owners: Owners, class: Int, variables: Set<Text>) -> List<Ancestor> {
  List
    .filled_by(
      scopes.all[class].bases.size,
      index => base_of(scopes, owners, class, index, variables),
    )
    .filter(base => base is not :outside("object"))
}

fn base_of(
  scopes: Scopes,
  owners: Owners,
  class: Int,
  index: Int,
  variables: Set<Text>,
) -> Ancestor {
  scope = scopes.all[class]
  (some(root), some(name)) = (scope.base_roots[index], scope.bases[index]) else return :unknown
  if variables.has(root) { return :unknown }
  others = scopes.classes_named(root).filter(other => other != class)
  if others.is_empty() { return :outside(name) }
  if name != root or owners.imported.has(root) { return :unknown }
  if others is [only] { return :own(only) }

  // A lesson may define a class again, and two functions may each have one of this name.
  earlier = others.filter(other => {
    scopes.all[other].parent == scope.parent and scopes.all[other].start < scope.start
  })

  latest = earlier.max_by(other => scopes.all[other].start) else return :unknown
  may_be_skipped = scopes.all[latest].branch is some(branch) and branch.end <= scope.start
  if may_be_skipped { :unknown } else { :own(latest) }
}

// A scope, and then each of the program's classes that it may inherit from.
pub fn possible_lineage(scopes: Scopes, scope: Int) -> List<Int> {
  var found: List<Int> = [scope], next = 0
  while next < found.size {
    for base in scopes.all[found[next]].bases {
      for class in scopes.classes_named(base) { found.push_unique(class) }
    }

    next += 1
  }

  found
}

// The classes that may have a base from outside the program, at any remove, and those that they
// inherit from.
pub fn with_outside_members(scopes: Scopes, owners: Owners) -> Set<Int> {
  var found = Set<Int>()
  for class, scope in scopes.all {
    if not scope.is_class { continue }
    lineage = possible_lineage(scopes, class)
    if lineage.any(each => may_have_outside_base(scopes, owners, each)) { found.extend(lineage) }
  }

  found
}

// Every class has `object` as a base, whether or not it says so.
fn may_have_outside_base(scopes: Scopes, owners: Owners, class: Int) -> Bool {
  scopes.all[class].base_roots.any(root => {
    name = root else return true
    is_own = scopes.classes_named(name).any(other => other != class)
    owners.imported.has(name) or not (is_own or name == "object")
  })
}
