// The little of Python's grammar that's needed before a program can be parsed.

fn set_of(words: Str) -> Set<Text> { Set.of(words.words().map(word => "{word}")) }

const constants = set_of("True False None")
const soft_keywords = set_of("match case type _")
const keywords = set_of("""
  True False None and as assert async await break class continue def del elif else except finally
  for from global if import in is lambda nonlocal not or pass raise return try while with yield
  """)

pub fn is_keyword(word: Str) -> Bool { keywords.has(word) }

pub fn is_soft_keyword(word: Str) -> Bool { soft_keywords.has(word) }

// Whether the word is a value by itself, as a name is.
pub fn is_operand(word: Str) -> Bool { not is_keyword(word) or constants.has(word) }
