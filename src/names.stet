// Tells a student's own names from those that mean something outside the program.
import ./conversion { Conversion }
import ./python { Mention, Python, Scope, Tokens }
import ./reading { Item }
import ./remarks { Refusal }

// One appearance of a name. `item` is the index of its word, or of the f-string that it's in.
pub data Use { mention: Mention, item: Int, is_translated: Bool }

// The `own_` fields hold only what the student bound by its own spelling, and not by a word from
// the glossary.
pub type Names {
  pub readonly all: List<Use> = [],
  scopes: List<Scope>,
  own_variables: Set<(Text, Int)> = Set(),  // each with its scope
  own_parameters: Set<Text> = Set(),
  own_members: Map<Text, Set<Int>> = Map(),  // each with the classes that have it
  defined: Set<Text> = Set(),                // bound by either spelling
}

// `draft` is the items' program in Python, with one change for each item that differs. Fails with
// its syntax error if it doesn't parse.
pub fn Names.of(draft: Conversion, tokens: Tokens, items: [Item]) -> Names {
  outline = Python.outline(draft.converted)
    else fail Refusal { remarks: [draft.syntax_error() else panic("it didn't parse")] }

  // The parser's messages are the better ones, so tokenize's is used only if the two disagree.
  if tokens.problem is some(problem) { fail remarks.refusal(problem.offset, problem.message) }

  starts = draft.converted_offsets(items.map(item => item.start))
  var names = Names { scopes: outline.scopes }
  for mention in outline.mentions {
    item = starts.partition_point(start => start <= mention.offset) - 1
    names.add(Use { mention, item, is_translated: items[item].meaning is not none })
  }

  names
}

fn Names.add(edit self, use: Use) {
  @all.push(use)
  mention = use.mention
  if not mention.binds or mention.role == :imported { return }
  @defined.add(mention.name)
  if use.is_translated { return }

  if mention.role != :attribute { @own_variables.add((mention.name, mention.scope)) }
  if mention.role == :parameter { @own_parameters.add(mention.name) }
  if @binds_member(mention) {
    class = @class_around(mention.scope)
    @own_members.get_or_insert(mention.name, Set()).add(class)
  }
}

fn Names.binds_member(self, mention: Mention) -> Bool {
  mention.binds and (mention.role == :attribute or @scopes[mention.scope].is_class)
}

// The nearest class's scope, or else the module's.
fn Names.class_around(self, scope: Int) -> Int {
  var at = scope
  while not @scopes[at].is_class and @scopes[at].parent is some(parent) { at = parent }
  at
}

// The scope of the student's own variable that a mention would find. As in Python, a class's
// variables can't be seen from the functions inside it.
fn Names.home_of(self, mention: Mention) -> Int? {
  if mention.role is :attribute | :label { return none }

  var at = mention.scope
  loop {
    is_visible = at == mention.scope or not @scopes[at].is_class
    if is_visible and @own_variables.has((mention.name, at)) { return at }
    at = try @scopes[at].parent
  }
}

// Whether the use refers to something that the student named, so that it's theirs to rename.
pub fn Names.is_own(self, use: Use) -> Bool {
  if use.is_translated { return false }

  name = use.mention.name
  match use.mention.role {
    :variable | :parameter => @home_of(use.mention) is not none
    :attribute => @own_members.has(name)
    :label => use.mention.callee is some(callee)
      and @defined.has(callee)
      and (@own_parameters.has(name) or @own_members.has(name))
    :imported => false
  }
}

pub fn Names.own_variable_names(self) -> Set<Text> {
  Set.of(@own_variables.map(((name, _)) => name))
}

fn Names.is_member(self, mention: Mention) -> Bool {
  mention.role == :attribute or (@home_of(mention) is some(home) and @scopes[home].is_class)
}

// The uses to rename, so that no translated word is taken for one of the student's own names.
pub fn Names.clashing(self) -> List<Use> {
  var clashes = Set<Text>(), reach_members = Set<Text>()
  for use in @all {
    mention = use.mention
    if not use.is_translated { continue }
    if mention.role == :imported and not mention.binds { continue }

    shares_class = @binds_member(mention)
      and @own_members.get(mention.name) is some(classes)
      and classes.has(@class_around(mention.scope))
    if shares_class or @home_of(mention) is not none {
      clashes.add(mention.name)
      if shares_class or @is_member(mention) { reach_members.add(mention.name) }
    }
  }

  // A label may stand for a parameter or a class's field, so those have to be renamed together.
  own = @all.filter(use => clashes.has(use.mention.name) and @is_own(use))
  for use in own {
    if use.mention.role == :label { reach_members.add(use.mention.name) }
  }

  own.filter(use => reach_members.has(use.mention.name) or not @is_member(use.mention))
}
