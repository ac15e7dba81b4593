// Gathers what's known about a program's names, and tells a student's own names from those that
// mean something outside the program. Each part is finished before the next is built from it.
import ./common_spelling
import ./conversion { Conversion }
import ./glossary { Glossary }
import ./labels { Labels }
import ./name_uses { Use }
import ./owners { Owners }
import ./python { Python, Tokens }
import ./reading { Item }
import ./remarks { Refusal }
import ./scopes { Scopes }
import ./variables { Variables }

pub type Names {
  pub readonly all: List<Use>,
  // The fields of each one's string, by item. These are left out of `all`, and never translated.
  pub readonly field_labels: Map<Int, List<Text>>,
  pub readonly scopes: Frozen<Scopes>,
  pub readonly variables: Variables,
  pub readonly owners: Owners,
  pub readonly labels: Labels,
}
  claim every use in @all { use.mention.scope < @scopes.all.size }
  claim @variables.scopes.all == @scopes.all

// `draft` is the items' program in Python, with one change for each item that differs. Fails with
// its syntax error if it doesn't parse.
pub fn Names.of(draft: Conversion, tokens: Tokens, items: [Item], words: Glossary) -> Names {
  outline = Python.outline(draft.converted)
    else fail Refusal { remarks: [draft.syntax_error() else panic("it didn't parse")] }

  // The parser's messages are the better ones, so tokenize's is used only if the two disagree.
  if tokens.problem is some(problem) {
    fail Refusal { remarks: [remarks.syntax_error(problem.offset, problem.message)] }
  }

  starts = draft.converted_offsets(items.map(item => item.start))
  scopes = Frozen.of(Scopes.of(outline.scopes.map(scope => common_spelling.of_scope(scope, words))))
  var all = name_uses.find(outline.mentions, scopes, items, starts, words)
  field_labels = labels.remove_field_labels(edit all, items, words)
  owners = Owners.of(all)
  variables = Variables.of(edit all, scopes, owners.imported, outline.has_star_import)
  Names {
    labels: Labels.of(all, variables, owners, words),
    all,
    field_labels,
    scopes,
    variables,
    owners,
  }
}

// Whether the use refers to something that the student named, so that it's theirs to rename.
pub fn Names.is_own(self, use: Use) -> Bool {
  require use.mention.scope < @scopes.all.size
  claim never panics
  claim terminates

  if use.is_translated { return false }

  name = use.mention.name
  match use.mention.role {
    :variable | :parameter => @variables.home_of(use) is not none
    :attribute => @variables.own_members.has(name) and not @owners.is_outside(use.mention)
    :label => @labels.calls_own(use)
      and (@variables.own_parameters.has(name) or @variables.own_members.has(name))
    :imported => false
  }
}

// The names that the program gives a value or imports, in the student's own spelling.
pub fn Names.own_variable_names(self) -> Set<Text> {
  bindings = @all.filter(use => use.is_variable() and use.mention.binds() and not use.is_translated)
  Set.of(bindings.map(use => use.mention.name))
}

pub fn Names.own_member_names(self) -> Set<Text> { Set.of(@variables.own_members.keys()) }
