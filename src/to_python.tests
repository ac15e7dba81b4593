import ./glossary_file
import ./helpers {
  headlines, name_words, python_and_notes, python_of, sample_glossary, sample_words,
}

test "words in either script are translated, and Python's own may be mixed in" {
  expect python_of(sample_words, "ᑮᐢᐱᐣ tâpwê:\r\n\tmasinaha(ᐊᑭᐦᑕ(x))\r\nelse: pass")
    == "if True:\r\n\tprint(len(x))\r\nelse: pass"
}

test "only whole words are translated" {
  source = "kîspinx = xkîspin + kîspin_ + Kîspin + kîspin2 + ᑮᐢᐱᐣᐣ + kotak\u{302}"
  expect python_of(sample_words, source) == source
}

test "accents may be typed either way" {
  expect python_of(sample_words, "\u{feff}x = ta\u{302}pwe\u{302}") == "\u{feff}x = True"
}

test "strings and comments are left alone" {
  expect python_of(sample_words, "masinaha('kîspin', f'tâpwê \{x}', '''\nᑖᐻ''')  # masinaha")
    == "print('kîspin', f'tâpwê \{x}', '''\nᑖᐻ''')  # masinaha"
}

test "the longest phrase wins, with any spaces between its words" {
  expect python_of(sample_words, "x = namôya{each(" ", " \t ", "\u{202f}")}kîkway") == "x = None"
  expect python_of(sample_words, "x = namôya y, namôya namôya kîkway") == "x = not y, not None"
}

test "a phrase doesn't cross a line or a string" {
  expect python_of(sample_words, "x = (namôya\n kîkway)") == "x = (not\n kîkway)"
  expect python_of(sample_words, "x = namôya ''.kîkway") == "x = not ''.kîkway"
}

test "a hyphen joins a word only as the glossary has it" {
  expect python_of(sample_words, "def f(): pê-kîwê n-akihta(x), pê - kîwê")
    == "def f(): return n-len(x), pê - kîwê"
}

test "an error has its place in the student's text" {
  expect python_of(sample_words, "x = 1\nᑮᐢᐱᐣ ᓇᒨᔭ ᑮᑿᕀ\n  x") == "2:13: error: expected ':'"
  expect python_of(sample_words, "x = namôya kîkway + kotak") == "1:21: error: invalid syntax"
  expect python_of(sample_words, "masinaha(akihta(x") == "1:16: error: '(' was never closed"
}

// Statements whose size changes as they're converted, each with its width in letters.
const fillers: List<(Text, Int)> = [
  ("ᒪᓯᓇᐦᐊ(ᓇᒨᔭ\u{202f}ᑮᑿᕀ)", 14),
  ("len = akihta('ᐊ')", 17),
  ("class = ta\u{302}pwe\u{302}", 13),
  ("kotak = f'ᐊ\{x}'", 15),
  ("x\t= 1", 5),
]

// Mistakes that Python's tokenizer, its parser and its compiler find, with the letters before each.
const mistakes: List<(Text, Int)> = [
  ("ᑖᐻ + “", 5),
  ("ᑖᐻ +* 2", 4),
  ("ᐊ = ᑖᐻ ᓇᒨᔭ ᑮᑿᕀ", 7),
  ("ᐊ = (ᑖᐻ", 4),
  ("pê-kîwê", 0),
]

test "an error has its line and column, whatever comes before it" (
  picks: List<(u8, u8)>,
  has_mark: Bool,
) {
  var source = if has_mark { "\u{feff}" } else { "" }, line = 1, column = 1
  for (filler, gap) in picks.first_items(6) {
    (text, width) = fillers[Int(filler) % fillers.size]
    source.add(text + ["; ", "\n", "\r", "  # ᐊ\r\n\r\n"][Int(gap) % 4])
    column = if gap % 4 == 0 { column + width + 2 } else { 1 }
    line += [0, 1, 1, 2][Int(gap) % 4]
  }

  for (mistake, before) in mistakes {
    expect python_of(sample_words, "{source}{mistake}\n").cut(' ').0 == "{line}:{column + before}:"
  }
}

test "an error quotes the student's word" {
  expect python_of(sample_words, "x = ᑖᐻ; ᐯ ᑮᐍ x") == "1:9: error: 'ᐯ ᑮᐍ' outside function"
}

test "an error doesn't quote a word from another line" {
  expect python_of(sample_words, "masinaha(2)\nprint \"hi\"\n")
    == "2:1: error: Missing parentheses in call to 'print'. Did you mean print(...)?"
}

// A Python word, a mistake, and part of its message. `@` is the word at the place that the error
// speaks of, and `~` is the same word somewhere else.
const naming_mistakes: List<(Text, Text, Text)> = [
  ("print", "~(1); @ 'hi', ~; ~(2)", "call to '@'. Did you mean @(...)?"),
  ("return", "def f(): ~\n@ 1\ndef g(): ~", "'@' outside function"),
  ("break", "while x: ~\nif x: @", "'@' outside loop"),
  ("with", "~ a: 0\nasync @ a:\n ~ b: 0", "'async @' outside"),
  ("except", "try: 0\n~ A: 0\n@: 0\n~ B: 0", "default '@:' must be last"),
  ("if", "~ a: 0\n@ (a ~ b else c):\n\n~ d: 0", "block after '@' statement on line"),
  (
    "for",
    "[0 ~ a in b]\n@ a in [\n 0 ~ b in c]:\n~ a in b: 0",
    "block after '@' statement on line",
  ),
  ("if", "~ a: x = 1 ~ a else 2 @ b", "expected 'else' after '@' expression"),
  ("if", "x = (1 ~ a else 2) @ (3 ~ b else 4)", "expected 'else' after '@' expression"),
  ("if", "x = [ᐊᐊᐊᐊᐊᐊ,\n 1\n @ a] ~ b else 2", "expected 'else' after '@' expression"),
  ("if", "x = (1\r\n + 2222222222 @ a) ~ b else 2", "expected 'else' after '@' expression"),
  ("if", "x = 1 \\\n + 2222222222 @ a", "expected 'else' after '@' expression"),
  ("if", "x = 1 ~ a else f'\{1 if b}'", "expected 'else' after 'if' expression"),
  ("else", "if a: 0\n~: x = 0\ny = 1 if b", "expected 'else' after 'if' expression"),
  ("True", "x = ~; @ = ~", "cannot assign to @"),
  ("count", "~.x\ndef f(@, @): 0", "duplicate argument '@'"),
  ("count", "~.x\ndef f(): nonlocal @", "no binding for nonlocal '@' found"),
  ("count", "f(~=~, @=~)", "keyword argument repeated: @"),
  ("count", "match ~:\n case A(~=1, @=2): ~", "repeated in class pattern: @"),
]

test "an error names a word as it's written at its place, however it's written elsewhere" {
  (python, mistake, message) = each(naming_mistakes)
  spellings: List<Text> = [python, "xa-xb", "ᐊ"]
  words = glossary_file.read("xa-xb = {python}\nᐊ = {python}")
  for here in spellings {
    for elsewhere in spellings {
      source = mistake.replace("@", here).replace("~", elsewhere)
      expect convert(source, words) fails Refusal { remarks }
        and remarks[0].message.contains(message.replace("@", here))
    }
  }
}

test "a word can't become a string's prefix" {
  expect convert("x = ᐊ'a'", glossary_file.read("ᐊ = f")) fails Refusal { .. }
}

test "a student's name that would hide a translated word is renamed, with a note" {
  source = "len = akihta(x)\nmasinaha(len, akihta(y), 'len')"
  expect python_of(sample_words, source) == "len_1 = len(x)\nprint(len_1, len(y), 'len')"
  expect headlines(source, convert(source, sample_glossary()).notes)
    == "1:1: note: your name `len` is written as `len_1`, since the program also uses the "
      + "glossary's word for it"
}

test "a new name differs from every other, even in an f-string" {
  expect python_of(sample_words, "len = len_1 = akihta(f'\{len_2}')")
    == "len_3 = len_1 = len(f'\{len_2}')"
}

test "Python's word is Python's, unless the student gave it a value" {
  expect python_of(sample_words, "len(akihta(x))") == "len(len(x))"
  expect python_of(sample_words, "from x import len\nakihta(y)") == "from x import len\nlen(y)"
  expect python_of(sample_words, "def f(len): akihta(len)\nlen(x.len)")
    == "def f(len_1): len(len_1)\nlen(x.len)"
}

test "a name that hides nothing is left alone" {
  expect python_of(sample_words, "def f(len): return len\nakihta(x)")
    == "def f(len): return len\nlen(x)"
  expect python_of(sample_words, "count = x.xcount()") == "count = x.count()"
  expect python_of(sample_words, "class A:\n def len(s): akihta(s)")
    == "class A:\n def len(s): len(s)"
}

test "a parameter's labels are renamed with it, but not those of other people's functions" {
  expect python_of(sample_words, "def f(len): akihta(len)\nf(len=1), g(len=1)")
    == "def f(len_1): len(len_1)\nf(len_1=1), g(len=1)"
}

test "one class's two members stay apart, and two classes may share a method" {
  expect python_of(
    sample_words,
    "class A:\n def f(self, count): self.count, self.xcount = count, 0\nA().f(count=A().count)",
  )
    == "class A:\n def f(self, count_1): self.count_1, self.count = count_1, 0\nA().f(count_1=A().count_1)"
  expect python_of(sample_words, "class A: count = 1\nclass B: xcount = 2")
    == "class A: count = 1\nclass B: count = 2"
}

test "a name that can't be renamed is refused" {
  expect python_of(sample_words, "len = akihta(x)\ny = f'\{len}'")
    .starts_with("2:5: error: your name `len` has to")
  expect python_of(sample_words, "import len\nlen = akihta(x)")
    .starts_with("1:8: error: `len` is both imported")
}

test "an error after a renamed word still has its place" {
  expect python_of(sample_words, "len = akihta(x); break")
    == "1:18: error: 'break' outside loop\n1:1: note: your name `len` is written as `len_1`, since "
      + "the program also uses the glossary's word for it"
}

test "a Python keyword that the student uses as a name is renamed" {
  expect python_of(sample_words, "class = 4\nmasinaha(class, 'class')")
    == "class_1 = 4\nprint(class_1, 'class')"
  expect python_of(sample_words, "xfor in xin x: masinaha(in)") == "for in_1 in x: print(in_1)"
  expect python_of(sample_words, "def as(is, *pass): is + pass")
    == "def as_1(is_1, *pass_1): is_1 + pass_1"
  expect python_of(sample_words, "x.from = 1\nx.from += 1") == "x.from_1 = 1\nx.from_1 += 1"
  expect python_of(sample_words, "pass = []\npass[0] = 1\npass.sort()")
    == "pass_1 = []\npass_1[0] = 1\npass_1.sort()"
}

test "a Cree keyword that the student uses as a name is kept, with a note" {
  source = "kotak = 1\nkîspin kotak: masinaha(kotak)\nkotak: pass"
  expect python_of(sample_words, source) == "kotak = 1\nif kotak: print(kotak)\nelse: pass"
  expect headlines(source, convert(source, sample_glossary()).notes)
    == "1:1: note: `kotak` is read as your own name here, and not as `else`"
}

test "a keyword that begins its own statement stays a keyword" {
  expect python_of(sample_words, "break = 1\nwhile break: break")
    == "break_1 = 1\nwhile break_1: break"
  expect python_of(sample_words, "def f(return): return (return)")
    == "def f(return_1): return (return_1)"
}

test "a student's function is called, though `del()` is a statement in Python" {
  expect python_of(sample_words, "def del(): x\ndel()") == "def del_1(): x\ndel_1()"
}

test "a keyword that's only misplaced is still an error" {
  expect python_of(sample_words, "masinaha(x, kotak)") == "1:13: error: invalid syntax"
  expect python_of(sample_words, "xfor xin x: pass") == "1:6: error: invalid syntax"
}

test "an error comes with the notes that may explain it" {
  expect python_of(sample_words, "êkwa = 1\nx = y êkwa z") == """
    2:7: error: invalid syntax
    1:1: note: `êkwa` is read as your own name here, and not as `and`
    """
}

test "a glossary word between an f-string's braces is refused, unless it's the student's name" {
  code = each("akihta(x)", "x.xcount()", "x:\{tâpwê}", "pê-kîwê")
  expect python_of(sample_words, "ᐊ = f'\{{code}}'")
    .starts_with("1:5: error: strings are never translated")
  expect python_of(sample_words, "kotak = kîkway = 1\nf'\{kotak}\{kîkway}\{len(x)} akihta'")
    == "kotak = kîkway = 1\nf'\{kotak}\{kîkway}\{len(x)} akihta'"
}

test "a phrase that may have the student's name in it is refused" {
  expect python_of(sample_words, "kîkway = 1\nx = namôya kîkway")
    == "2:5: error: `namôya kîkway` could be `None`, or could have your name `kîkway` in it. "
      + "Choose another name"
  expect python_of(sample_words, "kîkway = 1\nx = namôya (kîkway)")
    == "kîkway = 1\nx = not (kîkway)"
  expect python_of(sample_words, "def f(kîwê): pê-kîwê kîwê") == "def f(kîwê): return kîwê"
}

test "the other mark doesn't hide a glossary word in an f-string" {
  (code, word) = each(("tāpwē", "tāpwē"), ("x.tāpwê", "tāpwê"), ("pē-kīwē", "kīwē"))
  expect python_of(sample_words, "pē = f'\{{code}}'")
    .starts_with("1:6: error: strings are never translated, so Python wouldn't know `{word}`")
}

test "nor does it hide the student's name in a phrase" {
  (name, typed) = (each("kîkway", "kīkway"), each("kîkway", "kīkway"))
  expect python_of(sample_words, "{name} = 1\nx = namōya {typed}")
    == "2:5: error: `namōya {typed}` could be `None`, or could have your name `{typed}` in it. "
      + "Choose another name"
  expect convert(
    "x.{name} = x.xb = 1\nx.{typed}-xb",
    glossary_file.read("kîkway-xb = count"),
  ) fails Refusal { .. }
}

test "a phrase that may have an imported name in it is refused" {
  expect python_of(sample_words, "from quiz import kîkway\nkîspin namôya kîkway: masinaha(0)")
    == "2:8: error: `namôya kîkway` could be `None`, or could have your name `kîkway` in it. "
      + "Choose another name"
}

// Each way that Python has to give a value to a variable, `N`.
const bindings: List<Text> = [
  "N = 1",
  "N: int = 1",
  "N += 1",
  "(N := 1)",
  "x, *N = y",
  "for N in x: 0",
  "[0 for N in x]",
  "with x as N: 0",
  "try: 0\nexcept E as N: 0",
  "match x:\n case [N]: 0",
  "def N(): 0",
  "class N: 0",
  "def f(N): 0",
  "lambda *N: 0",
  "def f(): global N; N = 1",
  "import N",
  "import N.x",
  "import x as N",
  "from x import N",
  "from x import y as N",
]

// The Python, or else none if a phrase was refused for having a name in it.
fn with_phrases(source: Str) -> Text? {
  words = glossary_file.read("xnot = not\nxnot xb = None\nxa-xb = min")
  outcome = convert(source, words) catch refusal {
    expect refusal.remarks[0].message.contains("or could have your name")
    return none
  }

  outcome.conversion.converted
}

test "a phrase is refused just when its words can be names, however they got their values" {
  for binding in bindings {
    (xa, xb) = (binding.replace("N", "xa"), binding.replace("N", "xb"))
    for source in ["{xb}\nxnot xb", "{xa}\n{xb}\nxa-xb", "s.xa = 1\n{xb}\ns.xa-xb"] {
      expect (source, with_phrases(source)) == (source, none)
    }

    expect with_phrases("{xa}\nxnot xb, xa-xb") == "{xa}\nNone, min"
  }

  for other in ["import x.xb", "from xb import x", "from x import xb as y", "f(xb=1)", "s.xb = 1"] {
    expect with_phrases("{other}\nxnot xb") == "{other}\nNone"
  }
}

test "a glossary word that holds the student's value is kept where translating it would do harm" {
  expect python_of(sample_words, "akihta = len(x)\nlen(akihta)") == "akihta = len(x)\nlen(akihta)"
  expect python_of(sample_words, "import count\nxcount = count.x")
    == "import count\nxcount = count.x"
  expect python_of(sample_words, "def f(akihta): f'\{akihta}'\nf(akihta=1), max(x, key=akihta)")
    == "def f(akihta): f'\{akihta}'\nf(akihta=1), max(x, key=len)"
}

test "otherwise a glossary word and its Python word are one name" {
  expect python_of(sample_words, "akihta = 1\nf'\{len}'") == "len = 1\nf'\{len}'"
  expect python_of(sample_words, "xcount = 1\nmasinaha(count)") == "count = 1\nprint(count)"
  expect python_of(sample_words, "akihta = akihta(x)\nf'\{akihta}'")
    .starts_with("2:1: error: strings are never")
}

fn rename_note(place: Str, name: Str) -> Text {
  "{place}: note: your name `{name}` is written as `{name}_1`, since the program also uses the "
    + "glossary's word for it"
}

test "a glossary word with nothing else to mean is the name that the program gave a value" {
  expect python_and_notes(name_words, "def forward(n):\n    print(\"step\", n)\n\npimohtê(3)\n")
    == "def forward(n):\n    print(\"step\", n)\n\nforward(3)\n"
  expect python_and_notes(name_words, "count = 0\nakihtâson += 1\nmasinaha(count)\n")
    == "count = 0\ncount += 1\nprint(count)\n"
  expect python_and_notes(name_words, """
    class Atim:
        def __init__(self, n):
            niya.n = n
        def age(niya):
            return niya.n

    masinaha(Atim(2).age())
    """)
    == """
      class Atim:
          def __init__(self, n):
              self.n = n
          def age(self):
              return self.n

      print(Atim(2).age())
      """
}

test "a glossary word that has something else to mean is another name" {
  expect python_and_notes(
    name_words,
    "count = 0\nakihtâson = 5\nmax = mihcêt(count, akihtâson)\nmasinaha(max)\n",
  )
    == "count_1 = 0\ncount = 5\nmax_1 = max(count_1, count)\nprint(max_1)\n"
      + "{rename_note("1:1", "count")}\n{rename_note("3:1", "max")}"
  expect python_and_notes(name_words, "from turtle import *\nforward = 10\npimohtê(forward)\n")
    == "from turtle import *\nforward_1 = 10\nforward(forward_1)\n{rename_note("2:1", "forward")}"
}

test "only a value or an import that a word can see is something else for it to mean" {
  for rest in ["def g(akihtâson): 0", "def g(): import count", "class A: akihtâson = 0"] {
    expect python_and_notes(name_words, "def f(count): akihtâson\n{rest}")
      == "def f(count): count\n{rest.replace("akihtâson", "count")}"
  }

  expect python_of(name_words, "def f(count): akihtâson\nakihtâson = 0")
    == "def f(count_1): count\ncount = 0"
  expect python_of(name_words, "def f(count): akihtâson\nimport akihtâson")
    == "def f(count_1): count\nimport count"
  expect python_and_notes(
    name_words,
    "def f(count): akihtâson\ndef g():\n global count\n import count",
  ).starts_with("4:9: error: `count` is both imported")
}

test "a name after `as` is the program's value, and an import if another hides it" {
  expect python_and_notes(name_words, "import x as count\nakihtâson") == "import x as count\ncount"
  expect python_of(name_words, "import x as count\ndef f(count): akihtâson")
    == "import x as count\ndef f(count_1): count"
  expect python_and_notes(
    name_words,
    "import x as count\ndef f(count): akihtâson\ndef g(akihtâson): count",
  ).starts_with("1:13: error: `count` is both imported")
}

test "an update gives neither spelling a value of its own" {
  expect python_and_notes(name_words, "akihtâson = 0\ncount += 1") == "count = 0\ncount += 1"
  expect python_and_notes(name_words, "count = 0\nakihtâson: int") == "count = 0\ncount: int"
  expect python_and_notes(name_words, "s.count = 0\ns.akihtâson += 1")
    == "s.count = 0\ns.count += 1"
  expect python_and_notes(name_words, "def f(count):\n def g(): nonlocal akihtâson; akihtâson = 1")
    == "def f(count):\n def g(): nonlocal count; count = 1"
  expect python_and_notes(name_words, "count = 0\nakihtâson += 1\nf'\{akihtâson}'")
    .starts_with("3:1: error: strings are")
  expect python_of(name_words, "class A: count: int; akihtâson: int")
    == "class A: count_1: int; count: int"
}

test "a running total at the top level is one name" {
  source = """
    sum = 0
    max = 0
    for x in [1, 2]:
        mâmawi += x
        if x > mihcêt:
            mihcêt = x
    print(sum, max)
    """
  expect python_and_notes(name_words, source)
    == source.replace("mâmawi", "sum").replace("mihcêt", "max")
}

test "a word is still the built-in name if it's called, or isn't updated within its reach" {
  source = each(
    "max = 0\nmihcêt = mihcêt(max, 1)",
    "max = 0\nmihcêt: int\nmap(mihcêt, x)",
    "max = 0\nx.mihcêt += 1\nmap(mihcêt, x)",
  )
  expect python_of(name_words, source) == source.replace("max", "max_1").replace("mihcêt", "max")
  expect python_of(name_words, "def f(max): mihcêt += 1\nmax = map(mihcêt, x)")
    == "def f(max): max += 1\nmax_1 = map(max, x)"
  expect python_and_notes(name_words, "max = 0\nmihcêt += x.mihcêt()") == "max = 0\nmax += x.max()"
}

test "a word that a function updates can't mean anything outside it" {
  expect python_and_notes(name_words, "def f(max): mihcêt += 1; max") == "def f(max): max += 1; max"
  expect python_and_notes(name_words, "akihtâson = 0\ndef f(count): akihtâson += 1")
    == "count = 0\ndef f(count): count += 1"
}

test "`global` is about the spelling that it names" {
  expect python_of(name_words, "count = 0\ndef f(): global count; akihtâson = 1\nakihtâson")
    == "count_1 = 0\ndef f(): global count_1; count = 1\ncount_1"
  expect python_of(name_words, "count = 0\ndef f(): global akihtâson; akihtâson = 1\nakihtâson")
    == "count_1 = 0\ndef f(): global count; count = 1\ncount"
}

test "a word that's declared `global` or `nonlocal` looks past its function" {
  expect python_of(name_words, "count = 0\ndef f(count): global akihtâson; akihtâson += count")
    == "count = 0\ndef f(count_1): global count; count += count_1"
  expect python_of(name_words, "def f(akihtâson):\n def g(): nonlocal akihtâson; count = akihtâson")
    == "def f(count):\n def g(): nonlocal count; count_1 = count"
}

test "a clash in one place doesn't split the name in another" {
  expect python_of(name_words, "def f(count): akihtâson\ndef g(count, akihtâson): 0")
    == "def f(count): count\ndef g(count_1, count): 0"
  expect python_and_notes(name_words, "def f(): akihtâson\ncount = 0\ndef g(akihtâson): count")
    == "def f(): count_1\ncount_1 = 0\ndef g(count): count_1{rename_note("2:1", "count")}"
}

test "an assignment that needs the old value is an update too" {
  rest = each(
    "akihtâson = akihtâson + 1",
    "akihtâson, x = x, akihtâson",
    "for akihtâson in range(akihtâson): 0",
    "while akihtâson < 3: akihtâson = x",
    "for x in y:\n if x: akihtâson = akihtâson + 1\n else: akihtâson = akihtâson - 1",
    "for x in y:\n akihtâson += 1\n if x: akihtâson = 0",
    "def f(): global akihtâson; print(akihtâson); akihtâson = 0",
    "s.count = 0; s.akihtâson = s.akihtâson + 1",
  )
  expect python_and_notes(name_words, "count = 0\n{rest}")
    == "count = 0\n{rest.replace("akihtâson", "count")}"
}

test "an assignment that may come before every read gives a value of its own" {
  rest = each(
    "akihtâson = count + 1",
    "for x in y:\n if x: print(akihtâson)\n akihtâson = x",
    "while x or akihtâson: akihtâson = x = 0",
    "akihtâson if (akihtâson := x) else 0",
    "x = [akihtâson for akihtâson in y]",
    "akihtâson: int\nakihtâson = 1",
    "class s: 0\ns.count = 0; s.akihtâson = x.akihtâson",
  )
  expect python_of(name_words, "count = 0\n{rest}")
    == "count_1 = 0\n{rest.replace("count", "count_1").replace("akihtâson", "count")}"
}

test "a value can't be seen from before it's given" {
  expect python_of(name_words, "count = 0\nprint(akihtâson)\nakihtâson = 5\nprint(akihtâson)")
    == "count_1 = 0\nprint(count_1)\ncount = 5\nprint(count)"
  expect python_of(name_words, "max = max(x)\nmihcêt(max, 1)") == "max_1 = max(x)\nmax(max_1, 1)"
  expect python_of(name_words, "count = 0\nclass A: akihtâson = akihtâson")
    == "count_1 = 0\nclass A: count = count_1"
  expect python_of(name_words, "def f(count): akihtâson; akihtâson = 1; f'\{akihtâson}'")
    == "def f(count): count; akihtâson = 1; f'\{akihtâson}'"
}

test "a label is spelled as its function's parameter is, whichever way the student wrote it" {
  expect python_of(name_words, "def f(max): mihcêt(max, 0)\nf(mihcêt=1), g(mihcêt=1)")
    == "def f(max_1): max(max_1, 0)\nf(max_1=1), g(max=1)"
  expect python_of(
    name_words,
    "def f(count, akihtâson): 0\ndef g(akihtâson): 0\nf(akihtâson=1, count=2), g(count=1)",
  ) == "def f(count_1, count): 0\ndef g(count): 0\nf(count=1, count_1=2), g(count=1)"
  expect python_of(
    name_words,
    "class A:\n def __init__(s, max): mihcêt\nclass B(A): mihcêt = 1\nB(mihcêt=1)",
  ) == "class A:\n def __init__(s, max_1): max\nclass B(A): max = 1\nB(max_1=1)"
}

test "a parameter's clash doesn't rename a member that a glossary word may mean" {
  expect python_of(
    name_words,
    "class A:\n def __init__(self, max): self.max = mihcêt(max, 0)\nA(max=1), x.mihcêt",
  ) == "class A:\n def __init__(self, max_1): self.max = max(max_1, 0)\nA(max_1=1), x.max"
}

test "an attribute is spelled as its class's member is, and is refused if the class isn't known" {
  classes = "class A: count = akihtâson = 0\nclass B: count = 0\n"
  renamed = "class A: count_1 = count = 0\nclass B: count_1 = 0\n"
  expect python_of(
    name_words,
    "{classes}a = A(); b = B(); a.akihtâson, b.akihtâson, B.akihtâson, a.count",
  ) == "{renamed}a = A(); b = B(); a.count, b.count_1, B.count_1, a.count_1"
  expect python_of(name_words, "{classes}class C(A):\n def f(self): self.count = niya.akihtâson")
    == "{renamed}class C(A):\n def f(self): self.count_1 = self.count"
  expect python_and_notes(
    name_words,
    "{classes}{each("x = A(); x = B()", "x = f()", "x = B(); [0 for x in y]")}\nx.akihtâson",
  )
    == "4:3: error: your name `count` has to change in one function or class and not in another, "
      + "and this could belong to either. Choose another name"
  expect python_and_notes(name_words, "{classes}x.count") == guessed_owner("3:3", "count")
  expect python_of(name_words, "class A: count = akihtâson = 0\nA.count = x.akihtâson")
    == "class A: count_1 = count = 0\nA.count_1 = x.count"
}

fn guessed_owner(place: Str, name: Str) -> Text {
  "{place}: error: your member `{name}` clashes with the glossary, but this could be something "
    + "else's. The member needs another name"
}

test "a renamed member's owner isn't guessed" {
  expect python_and_notes(name_words, """
    class Atim:
        def __init__(self):
            self.count = 1
            self.akihtâson = 2

    def ones(x):
        return x.count(1)

    masinaha(ones([1, 1]))
    """)
    == guessed_owner("7:14", "count")
}

test "a list's or a string's own method isn't renamed with the student's member" {
  (start, renamed) = ("class A: count = akihtâson = 0\n", "class A: count_1 = count = 0\n")
  rest = each(
    "[1].count(1), 'a'.count('a'), (1, 2).akihtâson(1)",
    "a = []; a = [x for x in y]; a.count(1)",
    "s.a = list(x); s.a.count(1), tuple(x).count(1)",
  )
  expect python_of(name_words, start + rest) == renamed + rest.replace("akihtâson", "count")
}

test "a module's own member isn't renamed with the student's" {
  expect python_of(
    name_words,
    "import itertools\nclass A: count = akihtâson = 0\nitertools.count()",
  ) == "import itertools\nclass A: count_1 = count = 0\nitertools.count()"
}

test "an imported name that may lead to the student's object isn't taken for a module" {
  rest = each("m.f(A).count", "m.a[0].count", "m.a = A; m.a.count", "def f(m): m.count")
  expect python_and_notes(name_words, "class A: count = akihtâson = 0\nimport m\n{rest}")
    == guessed_owner("3:{rest.size - "count".size + 1}", "count")
}

test "an owner that may be the student's object isn't taken for a list" {
  rest = each("a = []; a = A(); a.count", "a, b = [A(), 1]; a.count", "list = A; list().count")
  expect python_and_notes(name_words, "class A: count = akihtâson = 0\n{rest}")
    == guessed_owner("2:{rest.size - "count".size + 1}", "count")
}

test "nothing is refused for a guess where no spelling depends on it" {
  expect python_of(
    name_words,
    "count = akihtâson = 0\nx.count, fs[0](count=1)\nclass A(list):\n def count(s): 0",
  ) == "count_1 = count = 0\nx.count, fs[0](count=1)\nclass A(list):\n def count(s): 0"
  expect python_of(name_words, "def f(count, akihtâson): x.count\nfs[0](akihtâson=1)")
    == "def f(count_1, count): x.count\nfs[0](count=1)"
  expect python_of(name_words, "def f(class): x.class\nx.class = fs[0](class=1)")
    == "def f(class_1): x.class_1\nx.class_1 = fs[0](class_1=1)"
}

test "a label that can't be followed is refused in an f-string, or if its parameter stays in Cree" {
  (source, place) = each(
    ("def f(count, akihtâson): 0\nf'\{fs[0](count=1)}'", "2:1: error: your parameter `count`"),
    ("def f(mihcêt, max=0): f'\{mihcêt}'\nfs[0](mihcêt=1)", "2:7: error: your parameter `mihcêt`"),
  )
  expect python_and_notes(name_words, source)
    == "{place} clashes with the glossary, but this label could be for another function. "
      + "The parameter needs another name"
}

fn own_note(place: Str, word: Str, python: Str) -> Text {
  "{place}: note: `{word}` is read as your own name here, and not as `{python}`"
}

test "a function stays in Cree if it would hide a name that's written in Python" {
  source = "def mihcêt(xs):\n    return xs[0]\n\nprint(mihcêt([1, 2]), max([1, 2]))\n"
  expect python_and_notes(name_words, source) == source + own_note("1:5", "mihcêt", "max")

  start = "from turtle import forward\n\ndef pimohtê(n):\n    forward(2 * n)\n\npimohtê(5)\n"
  expect python_and_notes(name_words, "{start}masinaha(mihcêt(1, 2))\n")
    == "{start}print(max(1, 2))\n{own_note("3:5", "pimohtê", "forward")}"
}

test "a function that would hide nothing is translated" {
  expect python_and_notes(
    name_words,
    "def mihcêt(xs):\n    return xs[0]\n\nmasinaha(mihcêt([1, 2]))\n",
  ) == "def max(xs):\n    return xs[0]\n\nprint(max([1, 2]))\n"
}

test "a definition hides only what's written in Python, in its reach and outside strings" {
  source = each(
    "def mihcêt(): 0\nf'\{max(x)}', x.max, g(max=1)",
    "def mihcêt(): 0\ndef f(max): max",
    "def f():\n def mihcêt(): 0\nmax(x)",
    "class A:\n def mihcêt(s, n=max(x)): max(n)\nA().mihcêt(), A().max()",
    "from x import forward\nclass A:\n def pimohtê(s): forward(1)",
    "def pimohtê(): 0\ndef f():\n from x import forward\n forward()",
    "def pimohtê(): 0\nforward()",
  )
  expect python_and_notes(name_words, source)
    == source.replace("mihcêt", "max").replace("pimohtê", "forward")
}

test "the word stays in Cree only where it refers to the definition" {
  expect python_of(
    name_words,
    "mihcêt(x)\nclass mihcêt(mihcêt): max\ndef f(mihcêt): mihcêt\nx.mihcêt, f'\{mihcêt}'",
  ) == "max(x)\nclass mihcêt(max): max\ndef f(max): max\nx.max, f'\{mihcêt}'"
  expect python_of(name_words, "def mihcêt(): 0\ndef f():\n def mihcêt(): max\nmihcêt()")
    == "def mihcêt(): 0\ndef f():\n def mihcêt(): max\nmihcêt()"
  expect python_of(name_words, "async def mihcêt(): 0\nmax = max(x)")
    == "async def mihcêt(): 0\nmax = max(x)"
  expect python_of(sample_words, "def akihta(x): len(x)\nᐊᑭᐦᑕ(x)")
    == "def akihta(x): len(x)\nlen(x)"
}

test "a value doesn't hide Python's name, though its word is called somewhere" {
  expect python_of(name_words, "mihcêt = mihcêt(1, 2)\nmax(mihcêt, 3)")
    == "mihcêt = max(1, 2)\nmax(mihcêt, 3)"
  expect python_of(name_words, "def f(mihcêt): max(mihcêt, 0)\nmihcêt(f(mihcêt=1), 2)")
    == "def f(mihcêt): max(mihcêt, 0)\nmax(f(mihcêt=1), 2)"
}

test "a called word's value is translated if it hides nothing" {
  source = each(
    "max(1, 2)\nmihcêt = mihcêt(3, 4)",
    "def f(mihcêt): mihcêt\nmax(mihcêt(1, 2), 3)",
    "from x import *\nclass A:\n def f(niya): niya(), self",
    "from x import *\nf'\{self}'\ndef f(niya): f'\{self}'",
    "from x import *\nself()\nniya = 1",
    "from x import *\nself(), niya()\nclass A: niya = 1",
  )
  expect python_and_notes(name_words, source)
    == source.replace("mihcêt", "max").replace("niya", "self")
}

test "a variable doesn't take over what `import *` brought" {
  start = "from turtle import *\nitasinâsowin = \"red\"\ncolor(itasinâsowin)\n\nclass Atim:\n"
  expect python_and_notes(name_words, "{start}    def __init__(niya):\n        self.n = 1\n")
    == "{start}    def __init__(self):\n        self.n = 1\n"
      + own_note("2:1", "itasinâsowin", "color")
}

test "a variable doesn't take over a function that an f-string calls" {
  start = "mihcêt = 3\nxs = [1, 2]\n"
  expect python_and_notes(name_words, "{start}masinaha(mihcêt, f\"\{max(xs)}\")\n")
    == "{start}print(mihcêt, f\"\{max(xs)}\")\n{own_note("1:1", "mihcêt", "max")}"
}

test "an f-string may still show a glossary word's value, or call the student's function" {
  source = each(
    "mihcêt = 3\nf'\{max} \{max.bit_length()} \{x.max()} \{g(max)}'",
    "pimohtê = g()\nf'\{forward(1)}'",
    "mihcêt = lambda x: x\nf'\{max(1)}'",
    "class mihcêt: 0\nf'\{max()}'",
    "from x import y as mihcêt\nf'\{max(1)}'",
    "def f(mihcêt): mihcêt\nf'\{max(x)}'",
  )
  expect python_and_notes(name_words, source)
    == source.replace("mihcêt", "max").replace("pimohtê", "forward")
}

test "a call is refused if it may come before the variable that stays in Cree" {
  expect python_and_notes(name_words, "def f(x): mihcêt(x)\nmihcêt = f(x)\nmax(mihcêt, 1)")
    == "1:11: error: `mihcêt` could be `max`, or could be your variable. Choose another name for "
      + "the variable"
  source = "from x import y as mihcêt\ndef f(x): mihcêt(x), max(x)"
  expect python_of(name_words, source) == source
}

test "a phrase that holds a value is refused too, if it would hide a name" {
  source = each("xa-xb = 1\nmax(x)", "def f(xa-xb): max(x)")
  expect convert(source, glossary_file.read("xa-xb = max")) fails Refusal { remarks: [remark] }
    and remark.message.starts_with("`xa-xb` would hide `max`")
}

test "a phrase that would hide a name is refused, since it can't stay in Cree" {
  source = "def xa-xb(x): 0\nmax(x)"
  expect convert(source, glossary_file.read("xa-xb = max")) fails Refusal { remarks: [remark] }
    and headlines(source, [remark])
      == "1:5: error: `xa-xb` would hide `max`, and a phrase can't be "
        + "your own name. Choose another name"
}

fn stranded(place: Str, word: Str) -> Text {
  "{place}: error: `{word}` would have nothing to refer to, since the value that it means has to be "
    + "spelled differently. Spell them alike, or choose another name"
}

test "a word is refused if the value that it means stays in Cree for an f-string" {
  (rest, place) = each(
    ("count", "3:1"),
    ("count += 1", "3:1"),
    ("x = f'\{count}'", "3:5"),
    ("def f(): count", "3:10"),
    ("def f(akihtâson): count += 1", "3:19"),
    ("def f(akihtâson): 0\nf(count=1)", "4:3"),
    ("class A: akihtâson = 1\nA.count", "4:3"),
  )
  expect python_and_notes(name_words, "akihtâson = 0\nf'\{akihtâson}'\n{rest}")
    == stranded(place, "count")
}

test "a word in the other script is refused too, if its value stays in Cree" {
  source = "xa = 0\nf'\{xa}', ᐊ"
  expect convert(source, glossary_file.read("xa = count\nᐊ = count")) fails Refusal { remarks }
    and headlines(source, remarks) == stranded("2:10", "ᐊ")
}

test "a word that stays in Cree is refused where it means a value in Python's spelling" {
  (source, place) = each(
    ("count = 1\nf'\{akihtâson}'\nakihtâson = 2", "2:1"),
    ("def f(count): akihtâson = f'\{akihtâson}'", "1:27"),
    ("def f(akihtâson): f'\{akihtâson}'\ndef g(count): 0\ng(akihtâson=1)", "3:3"),
    ("class A: akihtâson = 1\nclass B: count = 1\nf'\{A.akihtâson}', B.akihtâson", "3:21"),
  )
  expect python_and_notes(name_words, source) == stranded(place, "akihtâson")
}

test "a rename that would strand a word is refused" {
  expect python_and_notes(name_words, "count = 1\nclass A: count += 1\nA.count\nakihtâson = 2")
    == stranded("3:3", "count")
  expect python_and_notes(name_words, "count = 1\nclass A: akihtâson\nakihtâson = 2")
    == stranded("2:10", "akihtâson")
  expect python_and_notes(
    name_words,
    "count = akihtâson = 1\ndef f(): global count; akihtâson += 1",
  ) == stranded("2:24", "akihtâson")
}

test "a label is refused if it can't be renamed with its parameter" {
  expect python_and_notes(name_words, "def f(max): mihcêt(max, 0)\npartial(f, max=3)")
    == stranded("2:12", "max")
  expect python_of(name_words, "def f(max): mihcêt\ng(x, max=3), g(f(1), max=3), g(x, f, max=3)")
    == "def f(max_1): max\ng(x, max=3), g(f(1), max=3), g(x, f, max=3)"
}

test "a word isn't refused if it may find a value, or had none to find" {
  rest = each(
    "count = 1\ncount",
    "import count\ncount",
    "from x import *\ncount",
    "[].count(1), x.count, g(count=1)",
    "def f():\n def g(): nonlocal count; count = 1\n g(); count; count = 2",
    "for x in y:\n class A: x and count\n count = 1",
    "def f(): count; count = 1",
  )
  source = "akihtâson = 0\nf'\{akihtâson}'\n{rest}"
  expect python_of(name_words, source) == source
  expect python_of(
    name_words,
    "akihtâson = 0\ndef f(count):\n class A: akihtâson += 1\n akihtâson = 1",
  ) == "count = 0\ndef f(count_1):\n class A: count += 1\n count = 1"
  expect python_of(name_words, "mihcêt = 0\nf'\{mihcêt}', max") == "mihcêt = 0\nf'\{mihcêt}', max"
}

test "a new name differs from one that's typed in another way, or that begins the file" {
  other = each("ｍax_1", "max_１", "\u{feff}max_1", "f'\{x:\{ｍax_1}}'", "x.max_1", "f(max_1=1)")
  expect python_of(name_words, "{other}\nmax = mihcêt") == "{other}\nmax_2 = max"
}

test "a new name differs from every word of the glossary" {
  words = glossary_file.read("xa = max\n{each("max_1 = abs", "xb-max_1 = abs", "xb = max_1")}")
  expect convert("max = xa", words).conversion.converted == "max_2 = max"
}

test "`exit` is a built-in name, as it is when a student runs the program" {
  words = glossary_file.read("xexit = exit")
  expect convert("exit = 1\nxexit(exit)", words).conversion.converted == "exit_1 = 1\nexit(exit_1)"
  expect convert("def xexit(): exit(0)", words).conversion.converted == "def xexit(): exit(0)"
}

test "a class doesn't lose its `__str__` for a clash in another class" {
  source = "class A:\n def __str__(s): 0\nclass B:\n def __str__(s): 0\n def xa(s): 0"
  expect convert(source, glossary_file.read("xa = __str__")) fails Refusal { remarks }
    and headlines(source, remarks)
      == "2:6: error: your name `__str__` has to change, since the program also uses the glossary's "
        + "word for it, but Python looks for it by that name. Spell it in one way throughout"
}

test "a member that Python looks for keeps its name, or the program is refused" {
  name = each("__init__", "__eq__", "__slots__", "__doc__")
  member = each("def N(s): 0", "N = 0", "def f(s): s.N = 0").replace("N", name)
  words = glossary_file.read("xa = {name}")
  start = "class A:\n {member}\n"
  clash = each(
    "class B: N = xa = 0",
    "class B:\n def f(self): self.N = self.xa = 0",
    "from x import *\nclass B: N = 0; y = xa",
    "def f(N, xa): 0\nf(N=1, xa=2)",
  )
  expect convert(start + clash.replace("N", name), words) fails Refusal { remarks: [remark] }
    and remark.message.contains("Python looks for it")
  expect convert("{start}class B: xa = 0\nA().xa", words).conversion.converted
    == "{start}class B: {name} = 0\nA().{name}"
}

test "a label that a field of its string names stays as written" {
  call = "(\"tânisi \{wîhowin} \{count}\".format"
  expect python_and_notes(
    name_words,
    "wîhowin = \"Mary\"\nmasinaha{call}(wîhowin=wîhowin, akihtâson=2))\n",
  ) == "name = \"Mary\"\nprint{call}(wîhowin=name, count=2))\n"
}

test "a label is translated unless a field of the string that it's passed to names it" {
  source = each(
    "'\{\{wîhowin}} \{0.wîhowin} \{x[wîhowin]} wîhowin'.format(wîhowin =1)",
    "'\{wîhowin}'.format(dict(wîhowin =1)), '\{wîhowin}'.join(wîhowin =1)",
    "s = '\{wîhowin}'; s.format(wîhowin =1)",
    "'\{wîhowin \\ud800} } \{'.format(wîhowin =1)",
  )
  expect python_and_notes(name_words, source) == source.replace("wîhowin =", "name =")
}

test "a field keeps its label in an f-string, after one, and where `format` is in Cree" {
  words = glossary_file.read("xa = name\nxformat = format")
  source =
    each("f\"\{'\{xa}'.format(xa=1)}\"", "f'\{x} \{\{xa}}'.format(xa=1)", "'\{xa}'.xformat(xa=1)")
  expect convert(source, words).conversion.converted == source.replace("xformat", "format")
}

test "a label that Python can't take as it's written is refused, if a field names it" {
  expect python_of(sample_words, "class = 1\n'\{class}'.format(class=class)")
    .starts_with("2:18: error: invalid syntax")
  expect convert("'\{xa-xb}'.format(xa-xb=1)", glossary_file.read("xa-xb = name")) fails Refusal {
    ..,
  }
}

test "the word for `self` still tells a member's owner, once it's in an f-string" {
  expect python_and_notes(name_words, """
    class Dog:
        def __init__(niya, wîhowin):
            niya.wîhowin = wîhowin
        def __str__(niya):
            return f"\{niya.wîhowin}"
    d = Dog("Rex")
    print(d, d.name)
    """)
    == stranded("7:12", "name")

  source = """
    class A:
        def __init__(niya):
            niya.name, niya.wîhowin, niya.age = "Ann", "Bo", 3
            print(f"\{niya.age}", niya.name, niya.wîhowin)
    """
  expect python_of(name_words, source)
    == source.replace("name", "name_1").replace("wîhowin", "name")
}

test "a word that an f-string shows is still Python's above its first value" {
  rest = "itwêwin = \"tânisi\"\nprint(f\"\{itwêwin}\")\n"
  expect python_and_notes(name_words, "masinaha(list(map(itwêwin, [1, 2])))\n{rest}")
    == "print(list(map(str, [1, 2])))\n{rest}{own_note("2:1", "itwêwin", "str")}"
}

test "a variable in an f-string stays in Cree, though its word is called after a dot" {
  source = """
    akihtâson = "banana".akihtâson("a")
    print(f"\{akihtâson}")
    def ones(xs):
        akihtâson = xs.akihtâson(1)
        print(f"\{akihtâson}")
    """
  expect python_and_notes(name_words, source)
    == source.replace(".akihtâson", ".count") + own_note("1:1", "akihtâson", "count")
}

test "a label for an outside base's method isn't renamed with the student's parameter" {
  expect python_of(name_words, """
    import threading
    class Runner(threading.Thread):
        def __init__(self, name):
            super().__init__(name=name)
            wîhowin = name.upper()
    masinaha(Runner(name="Ann").name)
    """)
    == """
      import threading
      class Runner(threading.Thread):
          def __init__(self, name_1):
              super().__init__(name=name_1)
              name = name_1.upper()
      print(Runner(name_1="Ann").name)
      """
}

test "a label for a built-in doesn't stay in Cree with the parameter of a method of its name" {
  source = """
    class Trip:
        def __init__(self, iskwâyâc):
            self.iskwâyâc = iskwâyâc
        def print(self):
            print(f"to \{self.iskwâyâc}", iskwâyâc="!")
    Trip(iskwâyâc="home").print()
    """
  expect python_of(name_words, source) == source.replace("iskwâyâc=\"!\"", "end=\"!\"")
}

test "a label has to suit the method that it reaches, and not just another of that name" {
  start = "class A:\n def f(s, name): 0\nclass B(A):\n def f(s, wîhowin): f'\{wîhowin}'; "
  call = each("super().f(", "A.f(s, ", "A().f(")
  expect python_and_notes(name_words, "{start}{call}wîhowin=1)")
    == stranded("4:{35 + call.size}", "wîhowin")
}

test "a label is refused if `super()` may reach either kind of method" {
  source = "class A:\n def f(s, max): mihcêt\nclass B(dict, A):\n def g(s): super().f(max=1)"
  expect python_and_notes(name_words, source)
    == "4:22: error: your parameter `max` clashes with the glossary, but `super()` could reach your "
      + "method or one from outside the program. The parameter needs another name"
}

test "a label for a built-in class's method isn't renamed" {
  expect python_of(
    name_words,
    "class A(OSError):\n def __init__(s, max): OSError.__init__(s, max=mihcêt)",
  ) == "class A(OSError):\n def __init__(s, max_1): OSError.__init__(s, max=max)"
}

fn split_name(place: Str, other: Str, shown: Str) -> Text {
  "{place}: error: `{other}` and `{shown}` are one name, but `{shown}` stays in Cree for an "
    + "f-string, so Python would take them for two. Spell them alike, or choose another name"
}

test "an f-string doesn't split a name that's given a value in two spellings" {
  expect python_and_notes(name_words, "wîhowin = 'a'\nᐑᐦᐅᐏᐣ = 'b'\nmasinaha(f'\{wîhowin}')")
    == split_name("2:1", "ᐑᐦᐅᐏᐣ", "wîhowin")
  expect python_and_notes(name_words, """
    class Dog:
        def __init__(self):
            self.name = "Ann"
    d = Dog()
    d.wîhowin = "Bo"
    masinaha(f"\{d.wîhowin}", d.name)
    """)
    == split_name("3:14", "name", "wîhowin")
}

test "separate variables, and members of unrelated classes, may be spelled differently" {
  source = """
    def f(wîhowin):
        return f"\{wîhowin}"
    def g(ᐑᐦᐅᐏᐣ):
        return ᐑᐦᐅᐏᐣ
    class Dog:
        def __init__(self):
            self.name = "Ann"
    class Cat:
        def __init__(self):
            self.wîhowin = "Bo"
    d = Dog()
    c = Cat()
    print(f(1), g(2), d.name, f"\{c.wîhowin}")
    """
  expect python_of(name_words, source) == source.replace("ᐑᐦᐅᐏᐣ", "name")
}

test "nor does an f-string part a name from an update, or from a word that would find another value" {
  (source, place, other, shown) = each(
    (
      "akihtâson = 0\nf'\{akihtâson}'\ndef f(): global count; x and count; count = 1",
      "3:37",
      "count",
      "akihtâson",
    ),
    ("mâmawi = 0\nsum += 1\nf'\{mâmawi}'", "2:1", "sum", "mâmawi"),
    ("name = 1\nwîhowin = 2\nᐑᐦᐅᐏᐣ, f'\{wîhowin}'", "3:1", "ᐑᐦᐅᐏᐣ", "wîhowin"),
    (
      "class A:\n def f(self): self.name\nclass B(A): wîhowin = 1\nf'\{B.wîhowin}'",
      "2:20",
      "name",
      "wîhowin",
    ),
    ("try: from x import wîhowin\nexcept: wîhowin = 1\nf'\{wîhowin}'", "1:20", "name", "wîhowin"),
  )
  expect python_and_notes(name_words, source) == split_name(place, other, shown)
}

test "spellings that differ only in their marks aren't split" {
  expect python_of(name_words, "wîhowin = 1\nwīhowin = 2\nf'\{wîhowin}'\ndef f(ᐑᐦᐅᐏᐣ): 0")
    == "wîhowin = 1\nwîhowin = 2\nf'\{wîhowin}'\ndef f(name): 0"
}

test "`super()` reaches the latest class of that name, unless its definition may be skipped" {
  (base, heir) =
    ("class A:\n  def f(s, max): mihcêt\n", "class B(A):\n def g(s): super().f(max=1)\n")
  source = "class A(dict): 0\n{base}{heir}class A(dict): 0"
  expect python_of(name_words, source) == source.replace("max", "max_1").replace("mihcêt", "max")
  expect python_and_notes(name_words, "class A(dict): 0\nif x:\n {base}{heir}")
    .starts_with("6:22: error: your parameter")
}

test "a member that an f-string reads before it's set is the one in Python's spelling" {
  start = "class A:\n def f(self): self.name = 1\n def g(self): "
  rest = each("self.wîhowin = f'\{self.wîhowin}!'", "f'\{self.wîhowin}'; self.wîhowin = 2")
  expect python_and_notes(name_words, start + rest) == split_name("2:20", "name", "wîhowin")
}

fn unknown_in_string(place: Str, word: Str) -> Text {
  "{place}: error: strings are never translated, so Python wouldn't know `{word}` in this one. Work "
    + "out the value before the string, under a name of your own"
}

test "an f-string can't show a function's translated variable, though the function stays in Cree" {
  expect python_and_notes(name_words, """
    def mâmawi(xs):
        mâmawi = 0
        for x in xs:
            mâmawi += x
        print(f"total \{mâmawi}")
        return mâmawi
    print(mâmawi([1, 2]) == sum([1, 2]))
    """)
    == unknown_in_string("5:11", "mâmawi")
}

test "nor a translated parameter, though the module's variable stays in Cree" {
  expect python_and_notes(name_words, """
    def show(mihcêt):
        print(f"best \{mihcêt}")
    mihcêt = mihcêt(1, 2)
    show(max(mihcêt, 7))
    """)
    == unknown_in_string("2:11", "mihcêt")
}

test "nor a comprehension's translated variable, with either mark" {
  expect python_and_notes(name_words, """
    mâmawi = mâmawi([1, 2])
    print(mâmawi, sum([3]))
    print([f"\{māmawi}" for mâmawi in [7]])
    """)
    == unknown_in_string("3:8", "māmawi")
}

test "nor a class's translated variable, where the word stands for an import" {
  expect python_and_notes(name_words, """
    from turtle import forward
    def pimohtê(n):
        forward(2 * n)
    pimohtê(5)
    class Walk:
        pimohtê = 3
        print(f"\{pimohtê} steps")
    """)
    == unknown_in_string("7:11", "pimohtê")
}

test "an inner variable that no f-string shows is still translated" {
  expect python_of(name_words, """
    def mâmawi(xs):
        return 0
    def show(mâmawi):
        masinaha(mâmawi)
    show(7)
    masinaha(f"\{mâmawi([1, 2])}", sum([1, 2]))
    """)
    == """
      def mâmawi(xs):
          return 0
      def show(sum):
          print(sum)
      show(7)
      print(f"\{mâmawi([1, 2])}", sum([1, 2]))
      """
}

test "an f-string shows its own variable or function, if that stays in Cree" {
  variables = """
    mâmawi = sum([1, 2])
    def show(mâmawi):
        masinaha(f"total \{mâmawi}")
    show(7)
    masinaha(f"\{mâmawi}")
    """
  function = """
    def mâmawi(xs):
        total = 0
        for x in xs:
            total += x
        masinaha(f"total \{total}")
        return total
    def show():
        masinaha(f"\{mâmawi([1, 2])}")
    show()
    masinaha(sum([1, 2]))
    """
  source = each(variables, function)
  expect python_of(name_words, source) == source.replace("masinaha", "print")
}

const hiding_function = "def mâmawi(): 0\nsum(x)\n"

test "the error is at the first f-string whose word Python wouldn't know, for either reason" {
  (missed, unknown) = ("lambda mâmawi: f'\{mâmawi}'\n", "f'\{mihcêt}'\n")
  expect python_and_notes(name_words, hiding_function + missed + unknown)
    == unknown_in_string("3:16", "mâmawi")
  expect python_and_notes(name_words, hiding_function + unknown + missed)
    == unknown_in_string("3:1", "mihcêt")
  expect python_and_notes(name_words, hiding_function + missed + missed)
    == unknown_in_string("3:16", "mâmawi")
}

test "an f-string's word is looked for as it would be outside the string" {
  (rest, place) = each(
    ("def f(mâmawi):\n def g(): f'\{mâmawi}'", "4:11"),
    ("def f():\n f'\{mâmawi}'\n def mâmawi(): 0", "4:2"),
    ("def f():\n mâmawi = 0\n def g():\n  nonlocal mâmawi\n  f'\{mâmawi}'", "7:3"),
    ("def f(mâmawi): f'\{[mâmawi for x in y]}'", "3:16"),
    ("def f(mâmawi): f'\{x:\{mâmawi}}'", "3:16"),
    ("def f(mâmawi): f'\{(mâmawi := mâmawi + 1)}'", "3:16"),
    ("def f():\n from x import mâmawi\n f'\{mâmawi()}'", "5:2"),
    ("class A:\n for x in y:\n  f'\{mâmawi}'\n  mâmawi = x", "5:3"),
  )
  expect python_and_notes(name_words, hiding_function + rest) == unknown_in_string(place, "mâmawi")
}

test "a translated variable that an f-string doesn't mean is no reason to refuse it" {
  rest = each(
    "def f(mâmawi=f'\{mâmawi}'): 0",
    "[0 for mâmawi in f'\{mâmawi}']",
    "class A: mâmawi = f'\{mâmawi}' if x else 0",
    "for x in y:\n class A:\n  f'\{mâmawi}'\n  mâmawi = x",
    "class A:\n mâmawi = 1\n def f(self): f'\{mâmawi}'",
    "def f(mâmawi):\n def g():\n  global mâmawi\n  f'\{mâmawi}'",
    "def f(mâmawi): f'\{[mâmawi for mâmawi in x]} \{(lambda mâmawi: mâmawi)(1)}'",
    "def f(sum): f'\{mâmawi}'",
  )
  expect python_of(name_words, hiding_function + rest).starts_with(hiding_function)
}

test "an f-string can't show a class's variable that's translated for a method of the same word" {
  expect python_and_notes(
    name_words,
    "akihtâson = x.akihtâson()\nclass A:\n akihtâson = 2\n f'\{akihtâson}'",
  ) == unknown_in_string("4:2", "akihtâson")
}

test "nor a running total that's in Python's spelling" {
  expect python_and_notes(
    name_words,
    "akihtâson = 0\ndef f(count):\n akihtâson += 1\n f'\{akihtâson}'",
  ) == unknown_in_string("4:2", "akihtâson")
}

test "nor a variable in the other script, unless the word looks past it outside the string too" {
  rest = "from x import name\ndef f(ᐑᐦᐅᐏᐣ): f'\{wîhowin}'"
  expect python_and_notes(name_words, "def wîhowin(): 0\n{rest}")
    == unknown_in_string("3:15", "wîhowin")
  expect python_of(name_words, "wîhowin = 0\n{rest}, wîhowin") == "wîhowin = 0\n{rest}, wîhowin"
}

test "an f-string can't show an import under its word, though a later value stays in Cree" {
  (source, place) = each(
    ("def f(pimohtê):\n from x import pimohtê\n f'\{pimohtê}'\n pimohtê = 1", "3:2"),
    ("pimohtê = 0\nfrom x import pimohtê\npimohtê = f'\{pimohtê}'", "3:11"),
    ("pimohtê = 0\nclass A:\n from x import pimohtê\n f'\{pimohtê}'\n pimohtê = 1", "4:2"),
  )
  expect python_and_notes(name_words, source) == unknown_in_string(place, "pimohtê")
}

test "it can show a value from before that import, or after it" {
  source = each(
    "pimohtê = 0\nf'\{pimohtê}'\nfrom x import pimohtê\npimohtê = 1\nf'\{pimohtê}'",
    "from x import pimohtê\nfor n in y:\n if n: f'\{pimohtê}'\n pimohtê = n",
    "def f():\n global pimohtê\n pimohtê = 1\nfrom x import pimohtê\nf(), f'\{pimohtê}'\npimohtê = 2",
  )
  expect python_of(name_words, source) == source.replace("import pimohtê", "import forward")
}
