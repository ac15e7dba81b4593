// Finds keywords that a student has used as names, such as `class` in `class = 4`. A student who
// programs in Cree needn't know Python's keywords, and a glossary can grow to include a word that
// an older program has as a name.
import ./glossary
import ./grammar
import ./reading { Item }

// The items, by index, that are spelled as a keyword but seem to be names. Once a word stands where
// only a name could, it's taken for a name wherever it doesn't plainly begin a statement.
pub fn find(items: [Item]) -> List<Int> {
  var candidates = List<Int>(), spellings = Set<Text>()
  for index, item in items {
    is_one_word = item.kind == :word and item.tokens == 1
    if not is_one_word or grammar.is_operand(item.python()) { continue }
    candidates.push(index)
    if must_be_name(items, index) { spellings.add(glossary.key_of_word(item.text)) }
  }

  candidates.filter(index => {
    spellings.has(glossary.key_of_word(items[index].text))
      and not begins_own_statement(items, index)
  })
}

// The item as Python would have it. A statement's edge, or the file's, is a semicolon.
fn word_at(items: [Item], index: Int) -> Str {
  item = items.get(index) else return ";"
  if item.kind == :line_end { ";" } else { item.python() }
}

// This is never true of a keyword in a valid Python program.
fn must_be_name(items: [Item], index: Int) -> Bool {
  keyword = word_at(items, index)
  match (word_at(items, index - 1), word_at(items, index + 1)) {
    (_, "=" | ":=") | ("for", "in" | ",") | ("as", ":" | "," | ")" | ";") => true
    ("def" | "class", "(" | ":") => word_at(items, index - 2) is ";" | "async"
    ("(" | "," | ";" | "*" | "**", "," | ")") | (",", "in") => keyword is not "yield" | "not"
    ("(" | ",", ":") => keyword != "lambda"
    else => false
  }
}

// Read as a name, `break` or `return (x)` would still parse, and would quietly do something else.
fn begins_own_statement(items: [Item], index: Int) -> Bool {
  keyword = word_at(items, index)
  is_first = match word_at(items, index - 1) {
    ";" => true
    ":" => grammar.begins_simple_statement(keyword)
    else => false
  }

  is_first and match word_at(items, index + 1) {
    ";" => grammar.begins_simple_statement(keyword)
    ":" => keyword is "else" | "try" | "except" | "finally"
    "," | "." | ")" | "]" | "}" => false
    "(" | "[" if items[index].end == items[index + 1].start => false  // a call or an index
    else => grammar.begins_statement_with_operand(keyword) and not is_assignment(items, index + 1)
  }
}

fn is_assignment(items: [Item], index: Int) -> Bool {
  items[index].kind == :other and items[index].text.ends_with("=")
}
