// Words that stay in Cree for an f-string. The refusals that can follow from that are also tested
// in split_names.tests and shown_words.tests.
import ./glossary_file
import ./helpers {
  headlines, name_words, own_note, python_and_notes, python_of, sample_words, stranded,
}
import ./remarks { Refusal }
import ./to_python

test "a glossary word between an f-string's braces is refused, unless it's the student's name" {
  code = each("akihta(x)", "x.xcount()", "x:\{tâpwê}", "pê-kîwê")
  expect python_of(sample_words, "ᐊ = f'\{{code}}'")
    .starts_with("1:5: error: strings are never translated")
  expect python_of(sample_words, "kotak = kîkway = 1\nf'\{kotak}\{kîkway}\{len(x)} akihta'")
    == "kotak = kîkway = 1\nf'\{kotak}\{kîkway}\{len(x)} akihta'"
}

test "the other mark doesn't hide a glossary word in an f-string" {
  (code, word) = each(("tāpwē", "tāpwē"), ("x.tāpwê", "tāpwê"), ("pē-kīwē", "kīwē"))
  expect python_of(sample_words, "pē = f'\{{code}}'")
    .starts_with("1:6: error: strings are never translated, so Python wouldn't know `{word}`")
}

test "a variable doesn't take over a function that an f-string calls" {
  start = "mihcêt = 3\nxs = [1, 2]\n"
  expect python_and_notes(name_words, "{start}masinaha(mihcêt, f\"\{max(xs)}\")\n")
    == "{start}print(mihcêt, f\"\{max(xs)}\")\n{own_note("1:1", "mihcêt", "max")}"
}

test "an f-string may still show a glossary word's value, or call the student's function" {
  source = each(
    "mihcêt = 3\nf'\{max} \{max.bit_length()} \{x.max()} \{g(max)}'",
    "pimohtê = g()\nf'\{forward(1)}'",
    "mihcêt = lambda x: x\nf'\{max(1)}'",
    "class mihcêt: 0\nf'\{max()}'",
    "from x import y as mihcêt\nf'\{max(1)}'",
    "def f(mihcêt): mihcêt\nf'\{max(x)}'",
  )
  expect python_and_notes(name_words, source)
    == source.replace("mihcêt", "max").replace("pimohtê", "forward")
}

test "a word that an f-string shows is still Python's above its first value" {
  rest = "itwêwin = \"tânisi\"\nprint(f\"\{itwêwin}\")\n"
  expect python_and_notes(name_words, "masinaha(list(map(itwêwin, [1, 2])))\n{rest}")
    == "print(list(map(str, [1, 2])))\n{rest}{own_note("2:1", "itwêwin", "str")}"
}

test "a variable in an f-string stays in Cree, though its word is called after a dot" {
  source = """
    akihtâson = "banana".akihtâson("a")
    print(f"\{akihtâson}")
    def ones(xs):
        akihtâson = xs.akihtâson(1)
        print(f"\{akihtâson}")
    """
  expect python_and_notes(name_words, source)
    == source.replace(".akihtâson", ".count") + own_note("1:1", "akihtâson", "count")
}

test "a word is refused if the value that it means stays in Cree for an f-string" {
  (rest, place) = each(
    ("count", "3:1"),
    ("count += 1", "3:1"),
    ("x = f'\{count}'", "3:5"),
    ("def f(): count", "3:10"),
    ("def f(akihtâson): count += 1", "3:19"),
    ("def f(akihtâson): 0\nf(count=1)", "4:3"),
    ("class A: akihtâson = 1\nA.count", "4:3"),
  )
  expect python_and_notes(name_words, "akihtâson = 0\nf'\{akihtâson}'\n{rest}")
    == stranded(place, "count")
}

test "a word in the other script is refused, if its value stays in Cree" {
  source = "xa = 0\nf'\{xa}', ᐊ"
  expect to_python.convert(source, glossary_file.read("xa = count\nᐊ = count")) fails Refusal {
    remarks,
  } and headlines(source, remarks) == stranded("2:10", "ᐊ")
}

test "a word that stays in Cree is refused where it means a value in Python's spelling" {
  (source, place) = each(
    ("count = 1\nf'\{akihtâson}'\nakihtâson = 2", "2:1"),
    ("def f(count): akihtâson = f'\{akihtâson}'", "1:27"),
    ("def f(akihtâson): f'\{akihtâson}'\ndef g(count): 0\ng(akihtâson=1)", "3:3"),
    ("class A: akihtâson = 1\nclass B: count = 1\nf'\{A.akihtâson}', B.akihtâson", "3:21"),
  )
  expect python_and_notes(name_words, source) == stranded(place, "akihtâson")
}

test "a word isn't refused if it may find a value, or had none to find" {
  rest = each(
    "count = 1\ncount",
    "import count\ncount",
    "from x import *\ncount",
    "[].count(1), x.count, g(count=1)",
    "def f():\n def g(): nonlocal count; count = 1\n g(); count; count = 2",
    "for x in y:\n class A: x and count\n count = 1",
    "def f(): count; count = 1",
  )
  source = "akihtâson = 0\nf'\{akihtâson}'\n{rest}"
  expect python_of(name_words, source) == source
  expect python_of(
    name_words,
    "akihtâson = 0\ndef f(count):\n class A: akihtâson += 1\n akihtâson = 1",
  ) == "count = 0\ndef f(count_1):\n class A: count += 1\n count = 1"
  expect python_of(name_words, "mihcêt = 0\nf'\{mihcêt}', max") == "mihcêt = 0\nf'\{mihcêt}', max"
}
