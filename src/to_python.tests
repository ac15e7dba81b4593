// Translating words, and placing syntax errors. The rules about names are tested in the files
// that are named for them.
import ./glossary_file
import ./helpers { python_of, sample_words }

test "words in either script are translated, and Python's own may be mixed in" {
  expect python_of(sample_words, "ᑮᐢᐱᐣ tâpwê:\r\n\tmasinaha(ᐊᑭᐦᑕ(x))\r\nelse: pass")
    == "if True:\r\n\tprint(len(x))\r\nelse: pass"
}

test "only whole words are translated" {
  source = "kîspinx = xkîspin + kîspin_ + Kîspin + kîspin2 + ᑮᐢᐱᐣᐣ + kotak\u{302}"
  expect python_of(sample_words, source) == source
}

test "accents may be typed either way" {
  expect python_of(sample_words, "\u{feff}x = ta\u{302}pwe\u{302}") == "\u{feff}x = True"
}

test "strings and comments are left alone" {
  expect python_of(sample_words, "masinaha('kîspin', f'tâpwê \{x}', '''\nᑖᐻ''')  # masinaha")
    == "print('kîspin', f'tâpwê \{x}', '''\nᑖᐻ''')  # masinaha"
}

test "a word can't become a string's prefix" {
  expect convert("x = ᐊ'a'", glossary_file.read("ᐊ = f")) fails Refusal { .. }
}

test "the longest phrase wins, with any spaces between its words" {
  expect python_of(sample_words, "x = namôya{each(" ", " \t ", "\u{202f}")}kîkway") == "x = None"
  expect python_of(sample_words, "x = namôya y, namôya namôya kîkway") == "x = not y, not None"
}

test "a phrase doesn't cross a line or a string" {
  expect python_of(sample_words, "x = (namôya\n kîkway)") == "x = (not\n kîkway)"
  expect python_of(sample_words, "x = namôya ''.kîkway") == "x = not ''.kîkway"
}

test "a hyphen joins a word only as the glossary has it" {
  expect python_of(sample_words, "def f(): pê-kîwê n-akihta(x), pê - kîwê")
    == "def f(): return n-len(x), pê - kîwê"
}

test "an error has its place in the student's text" {
  expect python_of(sample_words, "x = 1\nᑮᐢᐱᐣ ᓇᒨᔭ ᑮᑿᕀ\n  x") == "2:13: error: expected ':'"
  expect python_of(sample_words, "x = namôya kîkway + kotak") == "1:21: error: invalid syntax"
  expect python_of(sample_words, "masinaha(akihta(x") == "1:16: error: '(' was never closed"
}

// Statements whose size changes as they're converted, each with its width in letters.
const fillers: List<(Text, Int)> = [
  ("ᒪᓯᓇᐦᐊ(ᓇᒨᔭ\u{202f}ᑮᑿᕀ)", 14),
  ("len = akihta('ᐊ')", 17),
  ("class = ta\u{302}pwe\u{302}", 13),
  ("kotak = f'ᐊ\{x}'", 15),
  ("x\t= 1", 5),
]

// Mistakes that Python's tokenizer, its parser and its compiler find, with the letters before each.
const mistakes: List<(Text, Int)> = [
  ("ᑖᐻ + “", 5),
  ("ᑖᐻ +* 2", 4),
  ("ᐊ = ᑖᐻ ᓇᒨᔭ ᑮᑿᕀ", 7),
  ("ᐊ = (ᑖᐻ", 4),
  ("pê-kîwê", 0),
]

test "an error has its line and column, whatever comes before it" (
  picks: List<(u8, u8)>,
  has_mark: Bool,
) {
  var source = if has_mark { "\u{feff}" } else { "" }, line = 1, column = 1
  for (filler, gap) in picks.first_items(6) {
    (text, width) = fillers[Int(filler) % fillers.size]
    source.add(text + ["; ", "\n", "\r", "  # ᐊ\r\n\r\n"][Int(gap) % 4])
    column = if gap % 4 == 0 { column + width + 2 } else { 1 }
    line += [0, 1, 1, 2][Int(gap) % 4]
  }

  for (mistake, before) in mistakes {
    expect python_of(sample_words, "{source}{mistake}\n").cut(' ').0 == "{line}:{column + before}:"
  }
}

test "an error after a renamed word still has its place" {
  expect python_of(sample_words, "len = akihta(x); break")
    == "1:18: error: 'break' outside loop\n1:1: note: your name `len` is written as `len_1`, since "
      + "the program also uses the glossary's word for it"
}

test "an error quotes the student's word" {
  expect python_of(sample_words, "x = ᑖᐻ; ᐯ ᑮᐍ x") == "1:9: error: 'ᐯ ᑮᐍ' outside function"
}

test "an error doesn't quote a word from another line" {
  expect python_of(sample_words, "masinaha(2)\nprint \"hi\"\n")
    == "2:1: error: Missing parentheses in call to 'print'. Did you mean print(...)?"
}

// A Python word, a mistake, and part of its message. `@` is the word at the place that the error
// speaks of, and `~` is the same word somewhere else.
const naming_mistakes: List<(Text, Text, Text)> = [
  ("print", "~(1); @ 'hi', ~; ~(2)", "call to '@'. Did you mean @(...)?"),
  ("return", "def f(): ~\n@ 1\ndef g(): ~", "'@' outside function"),
  ("break", "while x: ~\nif x: @", "'@' outside loop"),
  ("with", "~ a: 0\nasync @ a:\n ~ b: 0", "'async @' outside"),
  ("except", "try: 0\n~ A: 0\n@: 0\n~ B: 0", "default '@:' must be last"),
  ("if", "~ a: 0\n@ (a ~ b else c):\n\n~ d: 0", "block after '@' statement on line"),
  (
    "for",
    "[0 ~ a in b]\n@ a in [\n 0 ~ b in c]:\n~ a in b: 0",
    "block after '@' statement on line",
  ),
  ("if", "~ a: x = 1 ~ a else 2 @ b", "expected 'else' after '@' expression"),
  ("if", "x = (1 ~ a else 2) @ (3 ~ b else 4)", "expected 'else' after '@' expression"),
  ("if", "x = [ᐊᐊᐊᐊᐊᐊ,\n 1\n @ a] ~ b else 2", "expected 'else' after '@' expression"),
  ("if", "x = (1\r\n + 2222222222 @ a) ~ b else 2", "expected 'else' after '@' expression"),
  ("if", "x = 1 \\\n + 2222222222 @ a", "expected 'else' after '@' expression"),
  ("if", "x = 1 ~ a else f'\{1 if b}'", "expected 'else' after 'if' expression"),
  ("else", "if a: 0\n~: x = 0\ny = 1 if b", "expected 'else' after 'if' expression"),
  ("True", "x = ~; @ = ~", "cannot assign to @"),
  ("count", "~.x\ndef f(@, @): 0", "duplicate argument '@'"),
  ("count", "~.x\ndef f(): nonlocal @", "no binding for nonlocal '@' found"),
  ("count", "f(~=~, @=~)", "keyword argument repeated: @"),
  ("count", "match ~:\n case A(~=1, @=2): ~", "repeated in class pattern: @"),
]

test "an error names a word as it's written at its place, however it's written elsewhere" {
  (python, mistake, message) = each(naming_mistakes)
  spellings: List<Text> = [python, "xa-xb", "ᐊ"]
  words = glossary_file.read("xa-xb = {python}\nᐊ = {python}")
  for here in spellings {
    for elsewhere in spellings {
      source = mistake.replace("@", here).replace("~", elsewhere)
      expect convert(source, words) fails Refusal { remarks }
        and remarks[0].message.contains(message.replace("@", here))
    }
  }
}
