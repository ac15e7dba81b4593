// What Python itself has to say about a program. python.py answers the port, and never runs the
// program. Every offset counts bytes of UTF-8.

pub type Kind = word | string | comment | line_end | other
pub data Token { kind: Kind, start: Size, end: Size } where start <= end
pub data SyntaxProblem { offset: Size, message: Text }

// If tokenize gave up, `items` has the tokens before that, and `problem` says why.
pub data Tokens { items: List<Token>, problem: SyntaxProblem? }

pub port Python {
  is_name(word: Str) readonly -> Bool
  builtin_names() readonly -> List<Text>

  // An f-string is one token. A line end is one that ends a statement.
  tokens(source: Str) readonly -> Tokens
  first_problem(source: Str) readonly -> SyntaxProblem?
}
