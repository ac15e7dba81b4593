// What Python itself has to say about a program. python.py answers the port, and never runs the
// program. Every offset counts bytes of UTF-8.

pub type Kind = word | string | comment | line_end | other
pub data Token { kind: Kind, start: Size, end: Size } where start <= end

// A word that a message has at `at`, and that the program has from `start` to `end`.
pub data NamedWord { word: Text, at: Size, start: Size, end: Size }

// `named` is in the message's order, and leaves out a word that isn't at the place that it's about.
pub data SyntaxProblem { offset: Size, message: Text, named: List<NamedWord> }

// If tokenize gave up, `items` has the tokens before that, and `problem` says why.
pub data Tokens { items: List<Token>, problem: SyntaxProblem? }

// A label is the name in `f(name=1)`. An imported name is a module's, or one that it exports.
pub type Role = variable | parameter | attribute | label | imported

// What a mention does with its name.
pub type Action =
  | reads
  | assigns
  | defines    // as a function or a class, which includes assigning a lambda
  | updates    // as `+=` does
  | annotates  // with no value, outside a class
  | imports
  | declares_global
  | declares_nonlocal

// Code that may be skipped, up to `end`. If what follows it may run first, as in a loop, that's so
// as far as `loop_end`, which is otherwise 0.
pub data Branch { end: Size, loop_end: Size }

// In `owner` and `maker`, a literal such as `[]` counts as a call of its type. A label has the
// `owner` and the `root` of the method that's called, and the `x` in `case A(x=1)` counts as `A.x`.
pub data Mention {
  name: Text,    // in NFKC
  offset: Size,  // of the name, or of the f-string that it's in
  role: Role,
  action: Action,
  scope: Size,      // where it's written, whatever `global` says
  branch: Branch?,  // the innermost of that scope
  bound_at: Size,   // for a binding, the offset at which it takes effect
  seen_from: Size,  // and the first that may run after that, as the top of a loop around it may
  in_string: Bool,
  is_called: Bool,  // as in `f(x)`, `(f)(x)` or `case f(x)`, but not `def f(x)`
  owner: Text?,     // for an attribute, the last name before the dot
  root: Text?,      // and the first, if there are only names and dots before it
  maker: Text?,     // for a name that's set to a call, the last name called
  call: Call?,      // for a label
}

// The call that a label is in.
pub data Call {
  callee: Text?,          // the last name called, unless what's called has no name
  head: Size?,            // in `a(x=1)` or `a.b(x=1)`, the offset of `a`
  super_class: Text?,     // in `super(A, self).f(x=1)`, `A`
  first_argument: Text?,  // its last name
  fields: List<Text>,     // in `"{a}".format(…)`, the names in that string, in NFKC
}

pub fn Mention.binds(self) -> Bool {
  @action is not :reads | :declares_global | :declares_nonlocal
}

pub fn Mention.follows_self(self) -> Bool { @owner is some("self" | "cls") }

pub data Scope {
  parent: Size?,
  start: Size,
  branch: Branch?,  // the innermost of its parent's
  is_class: Bool,
  name: Text?,              // a function's or a class's
  bases: List<Text?>,       // the last name of each base class
  base_roots: List<Text?>,  // and the first, if it has only names and dots
  receiver: Text?,          // a method's first parameter, unless the method is static
}

// The mentions are in the text's order. The first scope is the module's.
pub data Outline { mentions: List<Mention>, scopes: List<Scope>, has_star_import: Bool }
  where are_nested(scopes) and every mention in mentions { mention.scope < scopes.size }

// Whether each scope comes after the one that it's in, so that a search outward has to end.
pub fn are_nested(scopes: [Scope]) -> Bool {
  scopes.size > 0 and every i, scope in scopes { (scope.parent else -1) < i }
}

pub port Python {
  is_name(word: Str) readonly -> Bool
  builtin_names() readonly -> List<Text>

  // An f-string is one token. A line end is one that ends a statement.
  tokens(source: Str) readonly -> Tokens
  first_problem(source: Str) readonly -> SyntaxProblem?

  // Returns none if the source doesn't parse.
  outline(source: Str) readonly -> Outline?

  // Where a traceback's column is in the line that it quotes, or else the line's end.
  offset_of_column(quote: Str, column: Size) readonly -> Size
}
