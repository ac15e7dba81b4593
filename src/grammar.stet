// The little of Python's grammar that's needed before a program can be parsed.

fn set_of(words: Str) -> Set<Text> { Set.of(words.words().map(word => "{word}")) }

const constants = set_of("True False None")
const soft_keywords = set_of("match case type _")
const keywords = set_of("""
  True False None and as assert async await break class continue def del elif else except finally
  for from global if import in is lambda nonlocal not or pass raise return try while with yield
  """)

pub fn is_keyword(word: Str) -> Bool { keywords.has(word) }

pub fn is_soft_keyword(word: Str) -> Bool { soft_keywords.has(word) }

// Whether the word is a value by itself, as a name is.
pub fn is_operand(word: Str) -> Bool { not is_keyword(word) or constants.has(word) }

const prefixes = set_of("not lambda await yield")
const infixes = set_of("and or in is not if else for async as import from")
const take_nothing = set_of("break continue pass try finally async")

fn begins_expression(word: Str) -> Bool { is_operand(word) or prefixes.has(word) }

// Whether a value or a name may come straight after this keyword.
pub fn takes_operand(word: Str) -> Bool { not is_operand(word) and not take_nothing.has(word) }

// Whether a program might have these two words with only a space between them. In doubt, it might.
pub fn can_follow(first: Str, second: Str) -> Bool {
  match (first, second) {
    ("not", "in") | ("yield", "from") | ("async", "def" | "for" | "with") => true
    _ if takes_operand(first) => begins_expression(second)
    _ if is_soft_keyword(first) => infixes.has(second) or begins_expression(second)
    _ => is_operand(first) and infixes.has(second)
  }
}

// Whether a program might have these two words with only a minus sign between them.
pub fn can_follow_minus(first: Str, second: Str) -> Bool {
  (is_operand(first) or takes_operand(first)) and (is_operand(second) or second == "await")
}

const simple_statements =
  set_of("assert await break continue del from global import nonlocal pass raise return yield")

const block_statements = set_of("class def elif except for if while with")

// A simple statement has no block, so it may follow a colon on the same line.
pub fn begins_simple_statement(word: Str) -> Bool { simple_statements.has(word) }

pub fn begins_statement_with_operand(word: Str) -> Bool {
  takes_operand(word) and (simple_statements.has(word) or block_statements.has(word))
}
