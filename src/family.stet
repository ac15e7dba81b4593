// Works out the order in which Python searches a class and its bases for a member.
import ./classes
import ./names { Names }

// A base is unknown if it's a variable or an expression, so it may be one of the program's or not.
pub type Ancestor = own(Int) | outside(Text) | unknown

pub type Family { lines: Map<Int, List<Ancestor>> = Map(), heirs: Map<Int, List<Int>> = Map() }

pub fn Family.of(names: Names) -> Family {
  variables = Set.of(names.all.filter_map(use => {
    is_set = use.mention.action == :assigns and use.mention.role != :attribute
    if is_set { some(use.mention.name) } else { none }
  }))

  bases = List.filled_by(names.scopes.all.size, class => bases_of(names, class, variables))
  var family = Family {}
  for class, scope in names.scopes.all {
    if not scope.is_class { continue }
    var line = List<Ancestor>(), seen = Set<Ancestor>()
    add_after_bases(:own(class), bases, edit line, edit seen)
    for ancestor in line {
      if ancestor is :own(each) { family.heirs.get_or_insert(each, []).push(class) }
    }

    family.lines[class] = line.reversed()
  }

  family
}

// The class and then its ancestors, from left to right, with each before its own bases.
pub fn Family.line_of(self, class: Int) -> [Ancestor] {
  @lines.get(class) else panic("every class has a line")
}

// The classes that have this one in their line, which includes itself.
pub fn Family.heirs_of(self, class: Int) -> [Int] {
  @heirs.get(class) else panic("every class is in its own line")
}

fn add_after_bases(
  ancestor: Ancestor,
  bases: [List<Ancestor>],
  edit line: List<Ancestor>,
  edit seen: Set<Ancestor>,
) {
  if seen.has(ancestor) { return }
  if ancestor != :unknown { seen.add(ancestor) }
  if ancestor is :own(class) {
    for base in reverse bases[class] { add_after_bases(base, bases, edit line, edit seen) }
  }

  line.push(ancestor)
}

// `object` is left out, since its methods take no labels.
fn bases_of(names: Names, class: Int, variables: Set<Text>) -> List<Ancestor> {
  List
    .filled_by(names.scopes.all[class].bases.size, index => base_of(names, class, index, variables))
    .filter(base => base is not :outside("object"))
}

fn base_of(names: Names, class: Int, index: Int, variables: Set<Text>) -> Ancestor {
  scope = names.scopes.all[class]
  (some(root), some(name)) = (scope.base_roots[index], scope.bases[index]) else return :unknown
  if variables.has(root) { return :unknown }
  others = names.scopes.classes_named(root).filter(other => other != class)
  if others.is_empty() { return :outside(name) }
  if name != root or names.owners.imported.has(root) { return :unknown }
  if others is [only] { return :own(only) }

  // A lesson may define a class again, and two functions may each have one of this name.
  earlier = others.filter(other => {
    names.scopes.all[other].parent == scope.parent and names.scopes.all[other].start < scope.start
  })

  latest = earlier.max_by(other => names.scopes.all[other].start) else return :unknown
  may_be_skipped = names.scopes.all[latest].branch is some(branch) and branch.end <= scope.start
  if may_be_skipped { :unknown } else { :own(latest) }
}
