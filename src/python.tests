fn texts_of(source: Str, kind: Kind) -> List<Text> {
  tokens = Python.tokens(source).items.filter(token => token.kind == kind)
  tokens.map(token => "{source[token.start..token.end]}")
}

// The source from its first problem on.
fn from_problem(source: Str) -> Text? {
  problem = try Python.first_problem(source)
  "{source[problem.offset..]}"
}

test "words are whole, in syllabics and with combining accents" {
  expect texts_of("\u{feff}ᑮᐢᐱᐣ ki\u{302}spin2:\r  ᒫᑲ\u{202f}x\r\n", :word)
    == ["ᑮᐢᐱᐣ", "ki\u{302}spin2", "ᒫᑲ", "x"]
}

test "strings and comments are single tokens" {
  source = "ᐊ = f'\{ᐃ} x' + '''ᐅ\n#'''  # ᐁ 'y'\n"
  expect texts_of(source, :word) == ["ᐊ"]
  expect texts_of(source, :string) == ["f'\{ᐃ} x'", "'''ᐅ\n#'''"]
  expect texts_of(source, :comment) == ["# ᐁ 'y'"]
}

test "a symbol of several bytes is one token" {
  expect texts_of("a\u{202f}b᙮", :other) == ["\u{202f}", "᙮"]
}

test "tokenize says when it gave up" {
  expect Python.tokens("x = 1\n").problem is none
  expect Python.tokens(each("x = '''", "x = (", "if x:\n    a\n  b\n")).problem is not none
}

test "a problem's offset counts bytes, however Python counted" {
  expect from_problem("ᐊᐊ = 1 +* 2") == "* 2"
  expect from_problem("ᐊᐊ = 0777") == "0777"
  expect from_problem("ᐊᐊ = 1; return 3") == "return 3"
  expect from_problem("ᐊᐊ = “a”") == "“a”"
  expect from_problem("ᐊᐊ = '''ᐊ\nᐊᐊᐊ''' + $") == "$"
  expect from_problem("\u{feff}ᐊ = 1\rᐊ ᐃ\r") == "ᐃ\r"
  expect from_problem("if ᐊ\r\n  x\r\n") == "\r\n  x\r\n"
  expect from_problem("ᐊ = 1\u{0}") == "\u{0}"
}

test "a problem in an f-string is placed in that string" {
  rest = from_problem("ᐊᐊ = f'\{a}', f'\{a b}'") else panic("no problem was found")
  expect "f'\{a b}'".ends_with(rest) and rest.contains("a b")
}

test "a curly quote between an f-string's braces is placed in that string" {
  expect from_problem("ᐊᐊ = 1, f'\{a[“b”]}'") == "f'\{a[“b”]}'"
}

// Mistakes that Python's tokenizer, its parser, its string decoder and its compiler find.
const bad_strings: List<Text> = [
  "f'\{a᙮}'",
  "f'\{0777}'",
  "f'\{1a}'",
  "f'\{a b}'",
  "f'\{a $}'",
  "f'\{}'",
  "f'\{a'",
  "f'a}'",
  "f'\{(a]}'",
  "f'\{a!z}'",
  "f'\{a:\{b᙮}}'",
  "f'\{f(a=1, b)}'",
  "f'\{await a}'",
  "'C:\\Users'",
  "f'\\N\{no}'",
  "b'ᐊ'",
  "f'''ᐊ\n\n\{a᙮}\n'''",
  "f'''ᐊ\n\n\{a b}\n'''",
]

test "any mistake in a string is placed in that string, whatever is around it" {
  before = each("ᐊᐊ = (", "ᐊ = 'a'\n\nᐊ = (f'\{ᐊ}', ᐊᐊᐊᐊᐊᐊᐊᐊ, ", "ᐊ = ('''\n''',\r\n  ")
  after = each(")", ", 'a')\n", "\n\n)\n")
  for bad in bad_strings {
    problem = Python.first_problem(before + bad + after) else panic("no problem was found")
    expect (bad, before.size <= problem.offset < before.size + bad.size) == (bad, true)
  }
}

test "a mistake outside a string isn't placed in a later string that has the same one" {
  expect from_problem("a᙮\nf'\{a᙮}'") == "᙮\nf'\{a᙮}'"
}

test "a coding comment mustn't change how the text is read" {
  expect from_problem("# coding: utf-8\nᐊ = 1\n") is none
  expect from_problem("# coding: latin-1\na = 1\n") is none
  expect from_problem("# coding: {each("latin-1", "ascii", "hex", "nonsense")}\nᐊ = 1\n")
    is not none
}

test "a program that's too deep for Python is a problem, and not a crash" {
  expect from_problem(each("-", "1+").repeat(100_000) + "1") is not none
}

// The pieces of awkward programs, with bars between them.
const fragments =
  "ᐊ|a\u{302}|if|f'|'|'''|\{|}|(|)|#|\\|\n|\r|\r\n| |\t|\u{c}|\u{202f}|\u{feff}|\u{0}|0|:|=|᙮"

test "tokens and problems lie on whole characters of any text" (picks: List<u8>) {
  pieces = fragments.split('|').list()
  source = picks.map(pick => pieces[Int(pick) % pieces.size]).join("")
  var at = 0
  for token in Python.tokens(source).items {
    expect at <= token.start and source.slice(token.start, token.end) is not none
    at = token.end
  }

  if Python.first_problem(source) is some(problem) {
    expect source.slice(0, problem.offset) is not none
  }
}

// Each mention as its name, `=` if it binds, and its scope's depth.
fn mentions_of(source: Str) -> Text {
  outline = Python.outline(source) else panic("the source doesn't parse")
  shown = outline.mentions.map(mention => {
    expect mention.in_string or source[mention.offset..].starts_with(mention.name)
    var depth = 0, scope = mention.scope
    while outline.scopes[scope].parent is some(parent) {
      depth += 1
      scope = parent
    }

    "{mention.name}{if mention.binds() { "=" } else { "" }}{depth}"
  })

  shown.join(" ")
}

test "every kind of name is found at its place" {
  expect mentions_of("\u{feff}ᐊ.b = (c  # d\r).e(f=1)") == "ᐊ0 b=0 c0 e0 f0"
  expect mentions_of("import a.b, c as d\nfrom .e.f import g") == "a=0 b0 c0 d=0 e0 f0 g=0"
  expect mentions_of("try: a\nexcept (b) as c: del d") == "a0 b0 c=0 d0"
  expect mentions_of("match a:\n case b(c, d=[*e], f=\{1: g, **h}) as i: pass")
    == "a0 b0 c=0 d0 e=0 f0 g=0 h=0 i=0"
}

test "each name has the scope that Python gives it" {
  expect mentions_of("@a\nasync def b(c: d = e) -> f: g") == "a0 b=0 c=1 d0 e0 f0 g1"
  expect mentions_of("class a(b, c=d): e = lambda f: g") == "a=0 b0 c0 d0 e=1 f=2 g2"
  expect mentions_of("[(a := b) for c in d if e]") == "a=0 b1 c=1 d0 e1"
  expect mentions_of("def a():\n global b\n b = c = 1") == "a=0 b1 b=1 c=1"
}

test "a name in an f-string has the string's place" {
  outline = Python.outline("a = f'b \{c:\{d}}'") else panic("the source doesn't parse")
  expect outline.mentions.filter(each => each.in_string).map(each => each.offset) == [4, 4]
  expect Python.outline("a b") is none
}
