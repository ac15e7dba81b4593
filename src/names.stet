// Finds what each name refers to, and tells a student's own names from those that mean something
// outside the program.
import unicode
import ./common_spelling
import ./conversion { Conversion }
import ./glossary { Glossary }
import ./name_uses { Use }
import ./owners { Owners }
import ./python { Mention, Python, Tokens }
import ./reaches { Reach }
import ./reading { Item }
import ./remarks { Refusal }
import ./scopes { Scopes }
import ./variables { Variables }

pub type Names {
  pub readonly all: List<Use> = [],
  // The fields of each one's string, by item. These are left out of `all`, and never translated.
  pub readonly field_labels: Map<Int, List<Text>>,
  pub readonly scopes: Frozen<Scopes>,
  pub readonly variables: Variables,
  pub readonly owners: Owners,
  defined: Set<Text> = Set(),                // bound by either spelling
  outside_heads: Set<(Text, Size)> = Set(),  // the labels' heads that plainly aren't the student's
}
  claim every use in @all { use.mention.scope < @scopes.all.size }
  claim @variables.scopes.all == @scopes.all

// `draft` is the items' program in Python, with one change for each item that differs. Fails with
// its syntax error if it doesn't parse.
pub fn Names.of(draft: Conversion, tokens: Tokens, items: [Item], words: Glossary) -> Names {
  outline = Python.outline(draft.converted)
    else fail Refusal { remarks: [draft.syntax_error() else panic("it didn't parse")] }

  // The parser's messages are the better ones, so tokenize's is used only if the two disagree.
  if tokens.problem is some(problem) {
    fail Refusal { remarks: [remarks.syntax_error(problem.offset, problem.message)] }
  }

  starts = draft.converted_offsets(items.map(item => item.start))
  scopes = Frozen.of(Scopes.of(outline.scopes.map(scope => common_spelling.of_scope(scope, words))))
  var found = name_uses.find(outline.mentions, scopes, items, starts, words)
  owners = Owners.of(found.map(use => use.mention))
  labels = found.filter(use => not use.mention.in_string and is_field_label(use, items, words))
  field_labels = Map.of(labels, use => (use.item, copy (use.mention.call?.fields else [])))
  found.retain(use => not is_field_label(use, items, words))

  variables = Variables.of(edit found, scopes, owners.imported, outline.has_star_import)
  bindings = found.filter(use => use.mention.binds() and use.mention.role != :imported)
  defined = Set.of(bindings.map(use => use.mention.name))
  var names = Names { all: found, field_labels, scopes, variables, owners, defined }
  names.outside_heads = names.heads_from_outside()
  for index, reach in reaches.find(names, words) { names.all[index].reach = reach }
  names
}

// Whether this is a label that a field names as the student wrote it, as in `"{a}".format(a=1)`.
// A glossary word may have other marks, unless it's in an f-string, where they can't be changed.
fn is_field_label(use: Use, items: [Item], words: Glossary) -> Bool {
  call = use.mention.call else return false
  if call.fields.is_empty() { return false }
  typed = use.as_typed(items)
  call.fields.has(unicode.nfkc(typed))
    or (not use.mention.in_string and call.fields.any(field => words.is_same_entry(typed, field)))
}

// Whether the use refers to something that the student named, so that it's theirs to rename.
pub fn Names.is_own(self, use: Use) -> Bool {
  require use.mention.scope < @scopes.all.size
  claim never panics
  claim terminates

  if use.is_translated { return false }

  name = use.mention.name
  match use.mention.role {
    :variable | :parameter => @variables.home_of(use) is not none
    :attribute => @variables.own_members.has(name) and not @owners.is_outside(use.mention)
    :label =>
      @calls_own(use) and (@variables.own_parameters.has(name) or @variables.own_members.has(name))
    :imported => false
  }
}

// Whether a label is in a call of something that the program defines.
pub fn Names.calls_own(self, label: Use) -> Bool {
  label.mention.call?.callee is some(callee)
    and @defined.has(callee)
    and not @owners.is_outside(label.mention)
    and not (head_of(label.mention) is some(head) and @outside_heads.has(head))
    and not label.reach.is_outside()
}

// The name and the offset of `a`, for a label in `a(x=1)` or `a.b(x=1)`.
fn head_of(label: Mention) -> (Text, Size)? {
  call = try label.call
  (try (label.root else call.callee), try call.head)
}

fn Names.heads_from_outside(self) -> Set<(Text, Size)> {
  heads = Set.of(@all.filter_map(use => use.mention.call?.head))
  outside = @all.filter(use => {
    use.mention.role == :variable
      and heads.has(use.mention.offset)
      and @variables.is_from_outside(use)
  })

  Set.of(outside.map(use => (use.mention.name, use.mention.offset)))
}

// The names that the program gives a value or imports, in the student's own spelling.
pub fn Names.own_variable_names(self) -> Set<Text> {
  bindings = @all.filter(use => use.is_variable() and use.mention.binds() and not use.is_translated)
  Set.of(bindings.map(use => use.mention.name))
}

pub fn Names.own_member_names(self) -> Set<Text> { Set.of(@variables.own_members.keys()) }
