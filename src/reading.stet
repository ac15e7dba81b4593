// Finds the glossary's words and phrases among a program's tokens.
import unicode
import ./glossary { Glossary }
import ./python { Kind, Token }

// A token, or the several tokens of a phrase.
pub data Item {
  kind: Kind,
  start: Size,
  end: Size,
  text: Str,
  tokens: Int,
  meaning: Text? = none,  // the Python word, if this is the glossary's word for one
}

pub fn Item.python(self) -> Str {
  if @meaning is some(word) { word } else { @text }
}

pub fn Item.key(self) -> Text { glossary.key_of(@text) }

pub spec fn are_cut_from(items: [Item], source: [u8]) -> Bool {
  every item in items {
    item.start <= item.end <= source.size and item.text == source[item.start..item.end]
  }
}

// Takes the longest entry at each word, and leaves out comments.
pub fn items_of(source: Str, tokens: [Token], words: Glossary) -> List<Item> {
  from source
  claim are_cut_from(result, source)

  beginnings = beginnings_of(words)
  var items = List<Item>(), index = 0
  while index < tokens.size {
    first = tokens[index]
    (count, meaning) = longest_entry(source, tokens[index..], words, beginnings)
    end = tokens[index + count - 1].end
    index += count
    if first.kind == :comment { continue }
    text = source[first.start..end]
    items.push(Item { kind: first.kind, start: first.start, end, text, tokens: count, meaning })
  }

  items
}

// The keys of all the unfinished phrases, such as `a` and `a b` for `a b-c`.
fn beginnings_of(words: Glossary) -> Set<Text> {
  var beginnings = Set<Text>()
  for key, _ in words.by_key {
    for end, byte in key.bytes {
      if glossary.joiners.has(byte) { beginnings.add(key[..end]) }
    }
  }

  beginnings
}

// How many tokens the longest entry takes, and its meaning. With no entry, that's one and none.
fn longest_entry(
  source: Str,
  tokens: [Token],
  words: Glossary,
  beginnings: Set<Text>,
) -> (Int, Text?) {
  var best: (Int, Text?) = (1, none), key = "", last = 0
  if tokens[0].kind != :word { return best }

  loop {
    key.add(glossary.key_of_word(source[tokens[last].start..tokens[last].end]))
    if words.by_key.get(key) is some(entry) { best = (last + 1, entry.python) }
    if not beginnings.has(key) { return best }

    distance = tokens[last + 1..].find_where(token => token.kind == :word) else return best
    next = last + 1 + distance
    key.push(joiner_of(source[tokens[last].end..tokens[next].start]) else return best)
    last = next
  }
}

// A phrase stays on one line, so both versions of a program have the same line numbers.
fn joiner_of(gap: Str) -> u8? {
  if gap == "-" { return '-' }
  if unicode.trim(gap).is_empty() and not gap.has('\n') and not gap.has('\r') { return ' ' }
  none
}
