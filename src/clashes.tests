// Whether a glossary word and a variable in its Python spelling are one name or two.
import ./glossary_file
import ./helpers {
  headlines, name_words, python_and_notes, python_of, sample_glossary, sample_words, stranded,
}
import ./to_python

fn rename_note(place: Str, name: Str) -> Text {
  "{place}: note: your name `{name}` is written as `{name}_1`, since the program also uses the "
    + "glossary's word for it"
}

test "a student's name that would hide a translated word is renamed, with a note" {
  source = "len = akihta(x)\nmasinaha(len, akihta(y), 'len')"
  expect python_of(sample_words, source) == "len_1 = len(x)\nprint(len_1, len(y), 'len')"
  expect headlines(source, to_python.convert(source, sample_glossary()).notes)
    == "1:1: note: your name `len` is written as `len_1`, since the program also uses the "
      + "glossary's word for it"
}

test "Python's word is Python's, unless the student gave it a value" {
  expect python_of(sample_words, "len(akihta(x))") == "len(len(x))"
  expect python_of(sample_words, "from x import len\nakihta(y)") == "from x import len\nlen(y)"
  expect python_of(sample_words, "def f(len): akihta(len)\nlen(x.len)")
    == "def f(len_1): len(len_1)\nlen(x.len)"
}

test "a name that hides nothing is left alone" {
  expect python_of(sample_words, "def f(len): return len\nakihta(x)")
    == "def f(len): return len\nlen(x)"
  expect python_of(sample_words, "count = x.xcount()") == "count = x.count()"
  expect python_of(sample_words, "class A:\n def len(s): akihta(s)")
    == "class A:\n def len(s): len(s)"
}

test "`exit` is a built-in name, as it is when a student runs the program" {
  words = glossary_file.read("xexit = exit")
  expect to_python.convert("exit = 1\nxexit(exit)", words).conversion.converted
    == "exit_1 = 1\nexit(exit_1)"
  expect to_python.convert("def xexit(): exit(0)", words).conversion.converted
    == "def xexit(): exit(0)"
}

test "a name that can't be renamed is refused" {
  expect python_of(sample_words, "len = akihta(x)\ny = f'\{len}'")
    .starts_with("2:5: error: your name `len` has to")
  expect python_of(sample_words, "import len\nlen = akihta(x)")
    .starts_with("1:8: error: `len` is both imported")
}

test "a glossary word with nothing else to mean is the name that the program gave a value" {
  expect python_and_notes(name_words, "def forward(n):\n    print(\"step\", n)\n\npimohtê(3)\n")
    == "def forward(n):\n    print(\"step\", n)\n\nforward(3)\n"
  expect python_and_notes(name_words, "count = 0\nakihtâson += 1\nmasinaha(count)\n")
    == "count = 0\ncount += 1\nprint(count)\n"
  expect python_and_notes(name_words, """
    class Atim:
        def __init__(self, n):
            niya.n = n
        def age(niya):
            return niya.n

    masinaha(Atim(2).age())
    """)
    == """
      class Atim:
          def __init__(self, n):
              self.n = n
          def age(self):
              return self.n

      print(Atim(2).age())
      """
}

test "a glossary word that has something else to mean is another name" {
  expect python_and_notes(
    name_words,
    "count = 0\nakihtâson = 5\nmax = mihcêt(count, akihtâson)\nmasinaha(max)\n",
  )
    == "count_1 = 0\ncount = 5\nmax_1 = max(count_1, count)\nprint(max_1)\n"
      + "{rename_note("1:1", "count")}\n{rename_note("3:1", "max")}"
  expect python_and_notes(name_words, "from turtle import *\nforward = 10\npimohtê(forward)\n")
    == "from turtle import *\nforward_1 = 10\nforward(forward_1)\n{rename_note("2:1", "forward")}"
}

test "only a value or an import that a word can see is something else for it to mean" {
  for rest in ["def g(akihtâson): 0", "def g(): import count", "class A: akihtâson = 0"] {
    expect python_and_notes(name_words, "def f(count): akihtâson\n{rest}")
      == "def f(count): count\n{rest.replace("akihtâson", "count")}"
  }

  expect python_of(name_words, "def f(count): akihtâson\nakihtâson = 0")
    == "def f(count_1): count\ncount = 0"
  expect python_of(name_words, "def f(count): akihtâson\nimport akihtâson")
    == "def f(count_1): count\nimport count"
  expect python_and_notes(
    name_words,
    "def f(count): akihtâson\ndef g():\n global count\n import count",
  ).starts_with("4:9: error: `count` is both imported")
}

test "a name after `as` is the program's value, and an import if another hides it" {
  expect python_and_notes(name_words, "import x as count\nakihtâson") == "import x as count\ncount"
  expect python_of(name_words, "import x as count\ndef f(count): akihtâson")
    == "import x as count\ndef f(count_1): count"
  expect python_and_notes(
    name_words,
    "import x as count\ndef f(count): akihtâson\ndef g(akihtâson): count",
  ).starts_with("1:13: error: `count` is both imported")
}

test "an update gives neither spelling a value of its own" {
  expect python_and_notes(name_words, "akihtâson = 0\ncount += 1") == "count = 0\ncount += 1"
  expect python_and_notes(name_words, "count = 0\nakihtâson: int") == "count = 0\ncount: int"
  expect python_and_notes(name_words, "s.count = 0\ns.akihtâson += 1")
    == "s.count = 0\ns.count += 1"
  expect python_and_notes(name_words, "def f(count):\n def g(): nonlocal akihtâson; akihtâson = 1")
    == "def f(count):\n def g(): nonlocal count; count = 1"
  expect python_and_notes(name_words, "count = 0\nakihtâson += 1\nf'\{akihtâson}'")
    .starts_with("3:1: error: strings are")
  expect python_of(name_words, "class A: count: int; akihtâson: int")
    == "class A: count_1: int; count: int"
}

test "a running total at the top level is one name" {
  source = """
    sum = 0
    max = 0
    for x in [1, 2]:
        mâmawi += x
        if x > mihcêt:
            mihcêt = x
    print(sum, max)
    """
  expect python_and_notes(name_words, source)
    == source.replace("mâmawi", "sum").replace("mihcêt", "max")
}

test "a word is still the built-in name if it's called, or isn't updated within its reach" {
  source = each(
    "max = 0\nmihcêt = mihcêt(max, 1)",
    "max = 0\nmihcêt = (mihcêt)(max, 1)",
    "max = 0\nmihcêt: int\nmap(mihcêt, x)",
    "max = 0\nx.mihcêt += 1\nmap(mihcêt, x)",
  )
  expect python_of(name_words, source) == source.replace("max", "max_1").replace("mihcêt", "max")
  expect python_of(name_words, "def f(max): mihcêt += 1\nmax = map(mihcêt, x)")
    == "def f(max): max += 1\nmax_1 = map(max, x)"
  expect python_and_notes(name_words, "max = 0\nmihcêt += x.mihcêt()") == "max = 0\nmax += x.max()"
}

test "a word that a function updates can't mean anything outside it" {
  expect python_and_notes(name_words, "def f(max): mihcêt += 1; max") == "def f(max): max += 1; max"
  expect python_and_notes(name_words, "akihtâson = 0\ndef f(count): akihtâson += 1")
    == "count = 0\ndef f(count): count += 1"
}

test "`global` is about the spelling that it names" {
  expect python_of(name_words, "count = 0\ndef f(): global count; akihtâson = 1\nakihtâson")
    == "count_1 = 0\ndef f(): global count_1; count = 1\ncount_1"
  expect python_of(name_words, "count = 0\ndef f(): global akihtâson; akihtâson = 1\nakihtâson")
    == "count_1 = 0\ndef f(): global count; count = 1\ncount"
}

test "a word that's declared `global` or `nonlocal` looks past its function" {
  expect python_of(name_words, "count = 0\ndef f(count): global akihtâson; akihtâson += count")
    == "count = 0\ndef f(count_1): global count; count += count_1"
  expect python_of(name_words, "def f(akihtâson):\n def g(): nonlocal akihtâson; count = akihtâson")
    == "def f(count):\n def g(): nonlocal count; count_1 = count"
}

test "a clash in one place doesn't split the name in another" {
  expect python_of(name_words, "def f(count): akihtâson\ndef g(count, akihtâson): 0")
    == "def f(count): count\ndef g(count_1, count): 0"
  expect python_and_notes(name_words, "def f(): akihtâson\ncount = 0\ndef g(akihtâson): count")
    == "def f(): count_1\ncount_1 = 0\ndef g(count): count_1{rename_note("2:1", "count")}"
}

test "an assignment that needs the old value is an update" {
  rest = each(
    "akihtâson = akihtâson + 1",
    "akihtâson, x = x, akihtâson",
    "for akihtâson in range(akihtâson): 0",
    "while akihtâson < 3: akihtâson = x",
    "for x in y:\n if x: akihtâson = akihtâson + 1\n else: akihtâson = akihtâson - 1",
    "for x in y:\n akihtâson += 1\n if x: akihtâson = 0",
    "def f(): global akihtâson; print(akihtâson); akihtâson = 0",
    "s.count = 0; s.akihtâson = s.akihtâson + 1",
  )
  expect python_and_notes(name_words, "count = 0\n{rest}")
    == "count = 0\n{rest.replace("akihtâson", "count")}"
}

test "an assignment that may come before every read gives a value of its own" {
  rest = each(
    "akihtâson = count + 1",
    "for x in y:\n if x: print(akihtâson)\n akihtâson = x",
    "while x or akihtâson: akihtâson = x = 0",
    "akihtâson if (akihtâson := x) else 0",
    "x = [akihtâson for akihtâson in y]",
    "akihtâson: int\nakihtâson = 1",
    "class s: 0\ns.count = 0; s.akihtâson = x.akihtâson",
  )
  expect python_of(name_words, "count = 0\n{rest}")
    == "count_1 = 0\n{rest.replace("count", "count_1").replace("akihtâson", "count")}"
}

test "a value can't be seen from before it's given" {
  expect python_of(name_words, "count = 0\nprint(akihtâson)\nakihtâson = 5\nprint(akihtâson)")
    == "count_1 = 0\nprint(count_1)\ncount = 5\nprint(count)"
  expect python_of(name_words, "max = max(x)\nmihcêt(max, 1)") == "max_1 = max(x)\nmax(max_1, 1)"
  expect python_of(name_words, "count = 0\nclass A: akihtâson = akihtâson")
    == "count_1 = 0\nclass A: count = count_1"
  expect python_of(name_words, "def f(count): akihtâson; akihtâson = 1; f'\{akihtâson}'")
    == "def f(count): count; akihtâson = 1; f'\{akihtâson}'"
}

test "a rename that would strand a word is refused" {
  expect python_and_notes(name_words, "count = 1\nclass A: count += 1\nA.count\nakihtâson = 2")
    == stranded("3:3", "count")
  expect python_and_notes(name_words, "count = 1\nclass A: akihtâson\nakihtâson = 2")
    == stranded("2:10", "akihtâson")
  expect python_and_notes(
    name_words,
    "count = akihtâson = 1\ndef f(): global count; akihtâson += 1",
  ) == stranded("2:24", "akihtâson")
}
