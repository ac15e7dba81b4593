// Checks that a finished translation leaves no word with nothing to refer to. It reads the program
// twice by Python's own rules: as it's written out, and as if each name had only one spelling. It
// looks variables up by itself, so that a slip in variables.stet or clashes.stet is refused here.
import ./glossary { Glossary }
import ./holders { Holder, Holders }
import ./name_uses { Use }
import ./names { Names }
import ./order
import ./python { Call, Mention }
import ./reading { Item }
import ./remarks
import ./scopes { module_scope }

// Fails at the first word that finds one of the program's values in the second reading, and surely
// finds nothing in the first. `spellings` has what's written in place of each item.
pub fn check(names: Names, items: [Item], spellings: [Text?], words: Glossary) {
  var split = Set<Text>()  // the names that aren't written in Python's spelling throughout
  for use in names.all {
    name = use.merged_name(words)
    if name != use.written_name(spellings) { split.add(name) }
  }

  if split.is_empty() { return }
  uses = names.all.filter(use => split.has(use.merged_name(words)))
  merged = Reading.of(names, uses.map(use => respelled(use, use.merged_name(words))))
  written = Reading.of(names, uses.map(use => respelled(use, use.written_name(spellings))))
  for index, use in uses {
    if merged.lookup(names, index) == :own_value and written.lookup(names, index) == :nothing {
      word = use.as_typed(items)
      fail remarks.refusal(
        items[use.item].start,
        "`{word}` would have nothing to refer to, since the value that it means has to be spelled "
          + "differently. Spell them alike, or choose another name",
      )
    }
  }
}

// In a class's body, `x += 1` reads a variable from outside and makes a member of it.
fn respelled(use: Use, name: Str) -> Use {
  mention = use.mention
  gives_value = mention.action is :assigns | :defines | :imports
    or (mention.action == :updates and mention.role == :variable)
  Use { ..use, mention: Mention { ..mention, name }, is_translated: false, gives_value }
}

// `unknown` is also for a word that needs no value, or that may find one outside the program.
type Found = own_value | nothing | unknown

// Some of a program's words, under one choice of spellings. A variable is a name and a scope.
type Reading {
  uses: List<Use>,
  holders: Holders,
  values: Map<(Text, Int), List<Mention>> = Map(),  // where each variable is given one, if at all
  globals: Set<(Text, Int)> = Set(),
  nonlocals: Set<(Text, Int)> = Set(),
  set_from_inside: Set<Text> = Set(),  // assigned under `nonlocal`, at a time that can't be told
}

fn Reading.of(names: Names, take uses: List<Use>) -> Reading {
  holders = Holders.of(names, uses)
  var reading = Reading { uses: [], holders }
  for use in take uses { reading.add(use) }
  reading
}

fn Reading.add(edit self, take use: Use) {
  mention = use.mention
  variable = (mention.name, mention.scope)
  is_value = mention.action is :assigns | :defines | :imports
  if mention.action == :declares_global { @globals.add(variable) }
  if mention.action == :declares_nonlocal { @nonlocals.add(variable) }
  if mention.binds() and mention.role != :attribute {
    if not @nonlocals.has(variable) {
      scope = if @globals.has(variable) { module_scope } else { mention.scope }
      edit values = @values.get_or_insert((mention.name, scope), [])
      if is_value { values.push(mention) }
    } else if is_value {
      @set_from_inside.add(mention.name)
    }
  }

  @uses.push(use)
}

fn Reading.lookup(self, names: Names, index: Int) -> Found {
  use = @uses[index]
  if use.mention.action is not :reads | :updates { return :unknown }
  match use.mention.role {
    :variable => @lookup_variable(names, use.mention)

    // A holder that isn't known is unknown in both readings, so nothing is refused for it.
    :label | :attribute => if @holders_of(names, use).is_empty() { :nothing } else { :own_value }
    :parameter | :imported => :unknown
  }
}

// The program's functions or classes that a label or an attribute is looked for in.
fn Reading.holders_of(self, names: Names, use: Use) -> List<Holder> {
  mention = use.mention
  if mention.role == :attribute {
    return if names.owners.is_outside(mention) { [] } else { @holders.known_for(names, use) }
  }

  if names.labels.calls_own(use) { return @holders.known_for(names, use) }

  // What's called has no name, as in `steps[0](n=1)`, so it may be any of them.
  call = mention.call else panic("a label is in a call")
  if call.callee is none { return @holders.possible_for(use) }

  // An outside function may pass its labels on, as `partial(step, n=1)` does.
  passed_on = Mention { ..mention, call: Call { ..call, callee: call.first_argument } }
  @holders.known_for(names, Use { ..use, mention: passed_on })
}

fn Reading.lookup_variable(self, names: Names, word: Mention) -> Found {
  var scope = word.scope, runs_in_place = true, skips_to_module = false
  loop {
    variable = (word.name, scope)
    is_class = names.scopes.is_class(scope)
    if scope == module_scope or (not skips_to_module and (scope == word.scope or not is_class)) {
      skips_to_module = @globals.has(variable)
      if @values.get(variable) is some(values) {
        if values.any(value => may_be_given(value, scope, word, runs_in_place)) {
          return :own_value
        }

        if names.scopes.is_function(scope) {
          return if @set_from_inside.has(word.name) { :unknown } else { :nothing }
        }

        // Until a class's variable has a value, Python looks for it in the module alone.
        skips_to_module = true
      }
    }

    runs_in_place = runs_in_place and is_class
    scope = names.scopes.all[scope].parent else break
  }

  if names.variables.has_star_import or names.variables.builtins.has(word.name) {
    :unknown
  } else {
    :nothing
  }
}

// Whether a variable of that scope may have this value by the time that the word is read. The word
// runs in place if it's in that scope, or only in classes inside it.
fn may_be_given(value: Mention, scope: Int, word: Mention, runs_in_place: Bool) -> Bool {
  // What a function sets outside itself is still set on its next call.
  if value.scope != scope or not runs_in_place { return true }
  if word.scope == scope { return not order.precedes(word, value) }
  value.bound_at <= word.offset or (value.branch is some(branch) and branch.loop_end > 0)
}
