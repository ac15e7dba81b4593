// Sorts out what each label, such as the `x` in `f(x=1)`, is for: a field of `format`, one of the
// program's own functions, or something outside.
import unicode
import ./glossary { Glossary }
import ./name_uses { Use }
import ./owners { Owners }
import ./reaches { Methods, Reach }
import ./reading { Item }
import ./variables { Variables }

// Takes out the labels that fill a field, as in `"{a}".format(a=1)`. For those that aren't in an
// f-string, it returns the fields of each one's string, by item.
pub fn remove_field_labels(
  edit all: List<Use>,
  items: [Item],
  words: Glossary,
) -> Map<Int, List<Text>> {
  var fields = Map<Int, List<Text>>()
  for use in all {
    call = use.mention.call else continue
    if not use.mention.in_string and fills_field(use, items, words) {
      fields[use.item] = call.fields
    }
  }

  all.retain(use => not fills_field(use, items, words))
  fields
}

// The field has to name the label as the student wrote it. A glossary word may have other marks,
// unless it's in an f-string, where they can't be changed.
fn fills_field(use: Use, items: [Item], words: Glossary) -> Bool {
  call = use.mention.call else return false
  if call.fields.is_empty() { return false }
  typed = use.as_typed(items)
  call.fields.has(unicode.nfkc(typed))
    or (not use.mention.in_string and call.fields.any(field => words.is_same_entry(typed, field)))
}

// The labels that are in a call of something that the program defines, by their ids.
pub type Labels { own: Map<Int, Reach> = Map() }

pub fn Labels.of(all: [Use], variables: Variables, owners: Owners, words: Glossary) -> Labels {
  var labels = Labels {}
  candidates = that_may_call_own(all, variables, owners)
  if candidates.is_empty() { return labels }

  // Following one through the program's classes may show that it's for an outside base after all.
  methods = Methods.of(all, variables.scopes, owners, words)
  for label in candidates {
    reach = methods.reach_of(label, words)
    if not reach.is_outside() { labels.own[label.id] = reach }
  }

  labels
}

pub fn Labels.calls_own(self, label: Use) -> Bool { @own.has(label.id) }

// It's none unless the label calls something that the program defines.
pub fn Labels.reach_of(self, label: Use) -> read Reach? {
  from self

  @own.get(label.id)
}

// The labels in a call of a name that the program defines, unless it plainly means another's there.
fn that_may_call_own(all: [Use], variables: Variables, owners: Owners) -> List<Use> {
  var defined = Set<Text>()  // in either spelling
  for use in all {
    if use.mention.binds() and use.mention.role != :imported { defined.add(use.mention.name) }
  }

  outside_heads = heads_from_outside(all, variables)
  all.filter(use => {
    use.mention.call?.callee is some(callee)
      and defined.has(callee)
      and not owners.is_outside(use.mention)
      and not (head_of(use) is some(head) and outside_heads.has(head))
  })
}

// The `a` in `a(x=1)` or `a.b(x=1)`. Its offset isn't enough, since an f-string's names share one.
data Head { name: Text, offset: Size }

fn head_of(label: Use) -> Head? {
  call = try label.mention.call
  Head { offset: try call.head, name: try (label.mention.root else call.callee) }
}

fn heads_from_outside(all: [Use], variables: Variables) -> Set<Head> {
  offsets = Set.of(all.filter_map(use => use.mention.call?.head))
  outside = all.filter(use => {
    use.mention.role == :variable
      and offsets.has(use.mention.offset)
      and variables.is_from_outside(use)
  })

  Set.of(outside.map(use => Head { name: use.mention.name, offset: use.mention.offset }))
}
