// Follows a label to the method that takes it, where the call shows which class is searched. That's
// so in `A(x=1)`, in `super().f(x=1)`, and after a dot whose owner can be told.
import ./family { Ancestor, Family }
import ./glossary { Glossary }
import ./name_uses { Use }
import ./owners { Owners }
import ./scopes { Scopes }

// `scopes` has the methods that may take a label, or the classes if it's for a field. With none of
// those and nothing outside, the label wasn't followed.
pub data Reach { scopes: List<Int> = [], may_be_outside: Bool = false }

pub fn Reach.is_outside(self) -> Bool { @may_be_outside and @scopes.is_empty() }

pub fn Reach.is_untold(self) -> Bool { @may_be_outside and not @scopes.is_empty() }

// The parameter is in Python's spelling, however it's written.
data Wanted { method: Text, parameter: Text }

pub type Methods {
  scopes: read Scopes,
  owners: read Owners,
  family: Family,
  takers: Map<Wanted, Map<Int, List<Int>>> = Map(),  // for each class, its methods that are so
  defined: Set<(Text, Int)> = Set(),                 // each `def`, with its class
  variables: Map<Text, Set<Int>> = Map(),            // the classes whose bodies set each name
  stored: Set<Text> = Set(),                         // set after a dot
}

pub fn Methods.of(all: [Use], scopes: Scopes, owners: Owners, words: Glossary) -> Methods {
  from scopes, owners

  var methods = Methods { scopes, owners, family: Family.of(all, scopes, owners) }
  for use in all {
    (mention, scope) = (use.mention, scopes.all[use.mention.scope])
    if not mention.binds() { continue }
    if mention.role == :attribute {
      methods.stored.add(mention.name)
    } else if scope.is_class {
      for name in [mention.name[..], use.merged_name(words)] {
        methods.variables.get_or_insert(name, Set()).add(mention.scope)
      }
    } else if mention.role == :parameter
        and scope.name is some(method)
        and scope.parent is some(class)
        and scopes.is_class(class) {
      methods.defined.add((method, class))
      wanted = Wanted { method, parameter: use.merged_name(words) }
      methods.takers.get_or_insert(wanted, Map()).get_or_insert(class, []).push(mention.scope)
    }
  }

  methods
}

pub fn Methods.reach_of(self, label: Use, words: Glossary) -> Reach {
  method = label.mention.call?.callee else panic("the student's function has a name")
  wanted = Wanted { method, parameter: label.merged_name(words) }
  if @is_through_super(label) { return @through_super(label, wanted) }
  @through_class(label, wanted) else Reach {}
}

fn Methods.is_through_super(self, label: Use) -> Bool {
  owner = label.mention.owner else return false
  is_saved = @owners.makers.are_all(owner, maker => maker == "super")
  (owner == "super" or is_saved) and @scopes.is_in_class(label.mention.scope)
}

// `super()` searches the rest of the object's line, and the object may be of any heir.
fn Methods.through_super(self, label: Use, wanted: Wanted) -> Reach {
  class = @scopes.class_around(label.mention.scope)
  skipped = @scopes.classes_named(label.mention.call?.super_class)
  var search = Search {}
  for heir in @family.heirs_of(class) {
    line = @family.line_of(heir)
    last = line.find_last_where(each => each is :own(own) and (own == class or skipped.has(own)))
      else panic("a class is in its heir's line")
    @search_line(line[last + 1..], wanted, edit search)
  }

  if search.is_vague {
    heirs = @family.heirs_of(class)
    for other, _ in @scopes.all {
      if heirs.has(other) { continue }
      search.scopes.extend(@takers_in(other, wanted))
      if @has_field(other, wanted) { search.scopes.add(other) }
    }
  }

  Reach { scopes: search.scopes.keys(), may_be_outside: search.passed_outside }
}

// The label is for an outside base only if none of the program's classes could take it.
fn Methods.through_class(self, label: Use, wanted: Wanted) -> Reach? {
  var search = Search {}
  if label.mention.owner is not none {
    [class] = @owners.classes_of(label.mention, @scopes) else return none
    for heir in @family.heirs_of(class) {
      if heir == class or label.mention.follows_self() {
        @search_line(@family.line_of(heir), wanted, edit search)
      }
    }

    if @stored.has(wanted.method) or search.passed_method { return none }
  } else {
    [class] = @scopes.classes_named(wanted.method) else return none
    for method in ["__init__", "__new__"] {
      if not search.scopes.is_empty() { break }
      @search_line(@family.line_of(class), Wanted { ..wanted, method }, edit search)
    }
  }

  if search.is_vague { return none }
  scopes = search.scopes.keys()
  Reach { may_be_outside: search.passed_outside and scopes.is_empty(), scopes }
}

data Search {
  scopes: Set<Int> = Set(),
  passed_outside: Bool = false,  // a base whose methods aren't known
  passed_method: Bool = false,   // one without the parameter, which may hand its labels on
  is_vague: Bool = false,        // it may have come to any of the program's classes
}

fn Methods.search_line(self, line: [Ancestor], wanted: Wanted, edit search: Search) {
  for ancestor in line {
    :own(class) = ancestor else {
      search.passed_outside = true
      if ancestor == :unknown { search.is_vague = true }
      continue
    }

    takers = @takers_in(class, wanted)
    search.scopes.extend(takers)
    if not takers.is_empty() { return }
    if @defined.has((wanted.method, class)) {
      search.passed_method = true
    } else if @sets(class, wanted.method) {
      search.is_vague = true
      return
    }
  }

  // With no such method, a dataclass may have made one from its fields.
  holder = line.first_where(ancestor => ancestor is :own(class) and @has_field(class, wanted))
  if holder is some(:own(class)) { search.scopes.add(class) }
}

fn Methods.takers_in(self, class: Int, wanted: Wanted) -> List<Int> {
  by_class = @takers.get(wanted) else return []
  by_class.get(class) else []
}

fn Methods.has_field(self, class: Int, wanted: Wanted) -> Bool {
  wanted.method is "__init__" | "__new__" and @sets(class, wanted.parameter)
}

fn Methods.sets(self, class: Int, name: Text) -> Bool {
  @variables.get(name) is some(setters) and setters.has(class)
}
