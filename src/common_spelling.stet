// Gives each glossary word that's left in Cree one spelling throughout an outline, so that names
// can be compared as text. The marks that are written out are chosen later, in marks.stet.
import ./glossary { Glossary }
import ./python { Mention, Scope }
import ./scopes { Scopes }

pub fn of_mention(take mention: Mention, scopes: Scopes, words: Glossary) -> Mention {
  claim result.scope == (old mention).scope

  mention.name = words.common_spelling(mention.name)
  make_common(edit mention.owner, words)
  make_common(edit mention.root, words)
  make_common(edit mention.maker, words)
  if edit mention.call is some(call) {
    make_common(edit call.callee, words)
    make_common(edit call.super_class, words)
    make_common(edit call.first_argument, words)
  }

  // In a class, the word for `self` or `cls` tells a member's owner even if it stays in Cree.
  if mention.owner is some(owner)
      and words.by_key.get(owner) is some(entry)
      and entry.python is "self" | "cls"
      and scopes.is_in_class(mention.scope) {
    mention.owner = entry.python
  }

  mention
}

pub fn of_scope(take scope: Scope, words: Glossary) -> Scope {
  claim result.parent == (old scope).parent

  make_common(edit scope.name, words)
  make_common(edit scope.receiver, words)
  for edit base in scope.bases { make_common(edit base, words) }
  for edit root in scope.base_roots { make_common(edit root, words) }
  scope
}

fn make_common(edit name: Text?, words: Glossary) {
  name = name.map(typed => words.common_spelling(typed))
}
