// Ties each name that Python found in a program to the item that the student typed.
import ./common_spelling
import ./glossary { Glossary }
import ./python { Mention }
import ./reading { Item }
import ./scopes { Scopes }

// One appearance of a name. `item` is the index of its word, or of the f-string that it's in. A
// glossary word that's left in Cree has its common spelling in `mention`, so that it's one name.
pub data Use {
  id: Int,  // unlike that of any other use in the program
  mention: Mention,
  item: Int,
  is_translated: Bool,
  gives_value: Bool = false,      // to this spelling, and not just to the name
  typed_in_string: Text? = none,  // the name with its own marks, if it's in an f-string
}

// `starts` has each item's offset in the text that the mentions are from.
pub fn find(
  mentions: [Mention],
  scopes: Scopes,
  items: [Item],
  starts: [Int],
  words: Glossary,
) -> List<Use> {
  proved require every mention in mentions { mention.scope < scopes.all.size }
  claim every use in result { use.mention.scope < scopes.all.size }

  List.filled_by(mentions.size, id => {
    mention = mentions[id]
    item = starts.partition_point(start => start <= mention.offset) - 1
    Use {
      id,
      mention: common_spelling.of_mention(mention, scopes, words),
      item,
      is_translated: items[item].meaning is not none,
      typed_in_string: if mention.in_string { mention.name } else { none },
    }
  })
}

pub fn Use.is_variable(self) -> Bool {
  @mention.role is :variable | :parameter or @mention.action == :imports
}

pub fn Use.as_typed(self, items: [Item]) -> Str {
  if @typed_in_string is some(name) { name } else { items[@item].text }
}

// The glossary's key for a word that isn't in an f-string.
pub fn Use.key(self, items: [Item]) -> Text { items[@item].key() }

// Whether a word that isn't in an f-string looks like a function's. Unlike `Mention.is_called`,
// this is true in `def f(x)` and `class f(A)`, and false in `(f)(x)`.
pub fn Use.is_before_bracket(self, items: [Item]) -> Bool { items.get(@item + 1)?.text == "(" }

// The name in Python's spelling, even if it's a glossary word that's left in Cree.
pub fn Use.merged_name(self, words: Glossary) -> Str {
  if words.by_key.get(@mention.name) is some(entry) { entry.python } else { @mention.name }
}

// A glossary word in an f-string, as it would be read at the same place outside the string.
pub fn Use.outside_string(self, words: Glossary) -> Use {
  mention = Mention { ..@mention, name: @merged_name(words) }
  Use { ..self, mention, is_translated: true }
}

// `spellings` has what's written in place of each item.
pub fn Use.written_name(self, spellings: [Text?]) -> Str {
  if spellings[@item] is some(spelling) { spelling } else { @mention.name }
}
