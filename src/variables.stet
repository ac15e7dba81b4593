// Records where each name is given a value, and looks variables up as Python would. A glossary word
// and its Python spelling are kept apart here, so that other modules can ask what each would find.
import ./name_uses { Use }
import ./order { Reads }
import ./python { Action, Mention, Python }
import ./scopes { Scopes, module_scope }

// A name in one scope, either as the student spelled it or under a word from the glossary.
data Variable { name: Text, is_translated: Bool, scope: Int }

fn Variable.other_spelling(self) -> Variable {
  Variable { ..self, is_translated: not @is_translated }
}

fn variable_of(use: Use) -> Variable {
  Variable { name: use.mention.name, is_translated: use.is_translated, scope: use.mention.scope }
}

// What's known of the values that one variable is given.
data Values {
  bindings: List<Mention> = [],  // kept only for a name that's written in both spellings
  seen_from: Size? = none,       // the first offset that may see one
  are_all_imports: Bool = true,
}

// The `own_` fields hold only what the student bound by its own spelling, and not by a word from
// the glossary.
pub type Variables {
  pub readonly scopes: Frozen<Scopes>,
  pub readonly builtins: Set<Text>,
  pub readonly has_star_import: Bool,
  pub readonly own_parameters: Map<Text, Set<Int>> = Map(),  // each with the functions that have it
  pub readonly own_members: Map<Text, Set<Int>> = Map(),  // each with the classes that have it
  imported: Set<Text>,  // in any scope
  mixed: Set<Text>,  // written in both spellings
  values: Map<Variable, Values> = Map(),  // for those that are given one
  locals: Set<Variable> = Set(),  // bound in a function that doesn't declare it
  updated: Set<Variable> = Set(),  // searched by an update for a value in the other spelling
  called: Set<(Text, Bool)> = Set(),  // each name, and whether it's under a glossary word
  declared: Map<Variable, Action> = Map(),
  imports: Map<(Text, Int), Use> = Map(),  // by name and scope
}
  claim every _, use in @imports { use.mention.scope < @scopes.all.size }

// This also sets each use's `gives_value`, which depends on the bindings before it.
pub fn Variables.of(
  edit all: List<Use>,
  scopes: Frozen<Scopes>,
  imported: Set<Text>,
  has_star_import: Bool,
) -> Variables {
  proved require every use in all { use.mention.scope < scopes.all.size }
  claim every use in all { use.mention.scope < scopes.all.size }
  claim result.scopes.all == scopes.all

  mixed = mixed_names(all)
  var reads = Reads()
  for use in all {
    if mixed.has(use.mention.name) { reads.add(use.mention, use.is_translated) }
  }

  builtins = Set.of(Python.builtin_names())
  var variables = Variables { scopes, builtins, has_star_import, imported, mixed }
  for edit use in all {
    use.gives_value = use.mention.binds()
      and not variables.is_update(use, reads)
      and (use.is_translated or use.mention.role != :imported)
    variables.add(use)
  }

  variables.updated = variables.updated_variables(all)
  variables
}

fn mixed_names(all: [Use]) -> Set<Text> {
  var translated = Set<Text>(), plain = Set<Text>()
  for use in all {
    if use.is_translated { translated.add(use.mention.name) } else { plain.add(use.mention.name) }
  }

  translated.intersection(plain)
}

fn Variables.add(edit self, use: Use) {
  proved require use.mention.scope < @scopes.all.size
  claim identical(@scopes, old @scopes)

  match use.mention.action {
    :reads => if use.mention.is_called and use.mention.role == :variable {
      @called.add((use.mention.name, use.is_translated))
    }
    :declares_global | :declares_nonlocal => @declared[variable_of(use)] = use.mention.action
    :assigns | :defines | :updates | :annotates | :imports => @add_binding(use)
  }
}

// Whether a binding only changes a value that may have come from the name's other spelling.
fn Variables.is_update(self, use: Use, reads: Reads) -> Bool {
  mention = use.mention
  if not @mixed.has(mention.name) { return false }
  if mention.action is :updates | :annotates { return true }
  if @declaration_of(use) == Action.declares_nonlocal { return true }
  if mention.action != :assigns { return false }

  // What a function sets outside itself is still set on its next call.
  target = @target_of(use)
  if mention.role == :attribute or target.scope != mention.scope {
    return reads.come_before(mention, use.is_translated)
  }

  // In a module or a class, `max = max(x)` may read a value from outside, and make a new one.
  is_same_variable = @scopes.is_function(target.scope)
    or @values.has(target.other_spelling())
    or @imports.has((target.name, target.scope))
  is_same_variable
    and if mention.branch is none {
      reads.are_in_value(mention, use.is_translated)
    } else {
      reads.come_before(mention, use.is_translated)
    }
}

fn Variables.updated_variables(self, all: [Use]) -> Set<Variable> {
  var updated = Set<Variable>()
  for use in all {
    is_update = use.mention.action is :assigns | :updates and not use.gives_value
    if not is_update or @home_of(use) is not none or use.mention.role != :variable { continue }
    for scope in @scopes_searched(use) { updated.add(Variable { ..variable_of(use), scope }) }
  }

  updated
}

fn Variables.declaration_of(self, use: Use) -> Action? {
  if use.mention.role == :attribute { none } else { @declared.get(variable_of(use)) }
}

// The variable that a binding sets.
fn Variables.target_of(self, use: Use) -> Variable {
  is_global = @declaration_of(use) == Action.declares_global
  Variable { ..variable_of(use), scope: if is_global { module_scope } else { use.mention.scope } }
}

fn Variables.add_binding(edit self, use: Use) {
  proved require use.mention.scope < @scopes.all.size
  claim identical(@scopes, old @scopes)

  mention = use.mention
  target = @target_of(use)
  if mention.action == :imports { @imports[(mention.name, target.scope)] = use }
  if mention.role != :attribute {
    if @scopes.is_function(target.scope) and @declaration_of(use) is none { @locals.add(target) }
    if use.gives_value {
      edit values = @values.get_or_insert(target, Values {})
      if mention.action != :imports { values.are_all_imports = false }
      if mention.role != :imported {
        if @mixed.has(mention.name) { values.bindings.push(mention) }
        values.seen_from = min(values.seen_from else mention.seen_from, mention.seen_from)
      }
    }
  }

  if use.is_translated { return }
  if mention.role == :parameter {
    @own_parameters.get_or_insert(mention.name, Set()).add(mention.scope)
  }

  if @gives_member(use) {
    class = @scopes.class_around(mention.scope)
    @own_members.get_or_insert(mention.name, Set()).add(class)
  }
}

pub fn Variables.gives_member(self, use: Use) -> Bool {
  use.gives_value and (use.mention.role == :attribute or @scopes.is_class(@target_of(use).scope))
}

// Whether this gives a value to a member that its class also has under the student's spelling.
pub fn Variables.shares_class(self, use: Use) -> Bool {
  @gives_member(use)
    and @own_members.get(use.mention.name) is some(classes)
    and classes.has(@scopes.class_around(use.mention.scope))
}

// The nearest scope that passes the test, of those in which the variable is looked for. As in
// Python, a class's variables can't be seen from the functions inside it, and a function's
// variable hides whatever is outside, even if its only value came from the other spelling.
fn Variables.look_from(self, start: Variable, is_found: fn(Variable) -> Bool) -> Int? {
  require 0 <= start.scope < @scopes.all.size
  claim if result is some(scope) { 0 <= scope < @scopes.all.size }

  var at = copy start, is_local = false
  loop {
    decreases at.scope

    if at.scope == start.scope or not @scopes.is_class(at.scope) {
      if @declared.get(at) == Action.declares_global { at.scope = module_scope }
      if is_found(at) { return at.scope }
      is_local = is_local or @locals.has(at)
      if is_local and at.scope != module_scope and @values.has(at.other_spelling()) { return none }
      is_local = is_local or @declared.get(at) == Action.declares_nonlocal
    }

    at.scope = try @scopes.all[at.scope].parent
  }
}

// The scope of the value that a use would find, of those that were given to its own spelling.
pub fn Variables.home_of(self, use: Use) -> Int? {
  require use.mention.scope < @scopes.all.size
  claim if result is some(scope) { 0 <= scope < @scopes.all.size }
  claim never panics
  claim terminates

  if not use.is_variable() { return none }
  skips_own_scope = @is_too_early(use)
  @look_from(variable_of(use), at => {
    @values.has(at)
      and not (skips_own_scope and at.scope == use.mention.scope)
      and not (@may_be_outside(at.name) and @runs_before_values(use.mention, at))
  })
}

// Whether a name may mean something that the program didn't give it.
pub fn Variables.may_be_outside(self, name: Str) -> Bool {
  @has_star_import or @builtins.has(name) or @imported.has(name)
}

// Whether a variable of a module or a class is read before it can have any value. A class's body
// runs where it stands, but a function's may run at any time.
fn Variables.runs_before_values(self, reading: Mention, variable: Variable) -> Bool {
  require reading.scope < @scopes.all.size
  claim never panics
  claim terminates

  first = @values.get(variable)?.seen_from else return false
  if reading.action != :reads or reading.offset >= first { return false }

  var scope = reading.scope
  while not @scopes.is_function(scope) {
    decreases scope

    if scope == variable.scope { return true }
    scope = @scopes.all[scope].parent else break
  }

  false
}

// Whether a variable is read above every value that it could see in its own spelling.
pub fn Variables.is_above_its_values(self, use: Use) -> Bool {
  use.is_variable()
    and @look_from(variable_of(use), at => {
      @values.has(at) and not @runs_before_values(use.mention, at)
    }) is none
}

// Whether the use surely comes before every value that its scope gives to its spelling, so that it
// has to mean the other spelling's, or something outside.
fn Variables.is_too_early(self, use: Use) -> Bool {
  mention = use.mention
  if use.gives_value or mention.action == :annotates or not @mixed.has(mention.name) {
    return false
  }

  variable = variable_of(use)
  bindings = @values.get(variable)?.bindings else return false
  not bindings.is_empty()
    and (not @scopes.is_function(mention.scope) or @values.has(variable.other_spelling()))
    and bindings.all(binding => order.precedes(mention, binding))
}

// The scope of the value that a use would find, of those that were given to the student's spelling.
pub fn Variables.own_home_of(self, use: Use) -> Int? {
  require use.mention.scope < @scopes.all.size
  claim if result is some(scope) { 0 <= scope < @scopes.all.size }
  claim never panics
  claim terminates

  if not use.is_translated or not use.is_variable() { return @home_of(use) }

  own = variable_of(use).other_spelling()
  if @values.has(own) and not @bypasses_parameter(use) { return own.scope }
  @look_from(@target_of(use).other_spelling(), at => at != own and @values.has(at))
}

// Whether the use is declared `global` or `nonlocal` in a function that has a parameter of the
// student's spelling, which it then can't mean.
pub fn Variables.bypasses_parameter(self, use: Use) -> Bool {
  use.is_variable()
    and @declaration_of(use) is not none
    and @own_parameters.get(use.mention.name) is some(functions)
    and functions.has(use.mention.scope)
}

// Whether the use refers to a method's first parameter.
pub fn Variables.is_receiver(self, use: Use) -> Bool {
  @home_of(use) is some(home) and @scopes.all[home].receiver == use.mention.name
}

// Whether the use is after a dot, or refers to a variable of a class's body.
pub fn Variables.is_member(self, use: Use) -> Bool {
  use.mention.role == :attribute or (@home_of(use) is some(home) and @scopes.is_class(home))
}

// The nearest import that a use can see, in either spelling.
pub fn Variables.import_seen_by(self, use: Use) -> Use? {
  require use.mention.scope < @scopes.all.size
  claim if result is some(seen) { seen.mention.scope < @scopes.all.size }
  claim never panics
  claim terminates

  scope = try @look_from(variable_of(use), at => @imports.has((at.name, at.scope)))
  @imports.get((use.mention.name, scope))
}

// The scopes in which a use is looked for, as far as the one that has its value or its import.
pub fn Variables.scopes_searched(self, use: Use) -> List<Int> {
  var searched = List<Int>()
  _ = @look_from(variable_of(use), at => {
    searched.push(at.scope)
    @values.has(at) or @imports.has((at.name, at.scope))
  })

  searched
}

// The scope that Python keeps a use's variable in, even if it's given a value from further inside.
pub fn Variables.scope_of_variable(self, use: Use) -> Int {
  @look_from(variable_of(use), at => {
    (@values.has(at) or @imports.has((at.name, at.scope))) and not @declared.has(at)
  }) else module_scope
}

// Whether a use that finds no value would go on to Python's built-in names.
pub fn Variables.sees_builtins(self, use: Use) -> Bool {
  require use.mention.scope < @scopes.all.size
  claim never panics
  claim terminates

  @look_from(variable_of(use), at => at.scope == module_scope) is not none
}

// Whether the program ever sets or updates the variable that a use looks for, in that spelling.
pub fn Variables.is_set_or_updated(self, use: Use) -> Bool {
  require use.mention.scope < @scopes.all.size
  claim never panics
  claim terminates

  @look_from(variable_of(use), at => @values.has(at) or @updated.has(at)) is not none
}

// Whether the use's spelling is never called, and updates a value that the other spelling was
// given. It then means that value, even if it's also a built-in name.
pub fn Variables.is_running_total(self, use: Use) -> Bool {
  require use.mention.scope < @scopes.all.size
  claim never panics
  claim terminates

  not @called.has((use.mention.name, use.is_translated))
    and @look_from(variable_of(use), at => @updated.has(at)) is not none
}

// Whether a variable means a built-in or an import, going by what can be seen from its place.
pub fn Variables.is_from_outside(self, use: Use) -> Bool {
  if @home_of(use) is some(scope) {
    return @values.get(Variable { ..variable_of(use), scope })?.are_all_imports == true
  }

  // In these places, even a built-in name means the value that its other spelling was given.
  other = Use { ..use, is_translated: not use.is_translated }
  may_be_joined = use.mention.in_string or @is_running_total(use) or @is_receiver(other)
  if may_be_joined and @home_of(other) is not none { return false }
  @import_seen_by(use) is not none
    or ((@has_star_import or @builtins.has(use.mention.name)) and @sees_builtins(use))
}
