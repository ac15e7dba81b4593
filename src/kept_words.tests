// Words that stay in Cree, so that they don't hide a name that's written in Python.
import ./glossary_file
import ./helpers { headlines, name_words, own_note, python_and_notes, python_of, sample_words }
import ./remarks { Refusal }
import ./to_python

test "a glossary word that holds the student's value is kept where translating it would do harm" {
  expect python_of(sample_words, "akihta = len(x)\nlen(akihta)") == "akihta = len(x)\nlen(akihta)"
  expect python_of(sample_words, "import count\nxcount = count.x")
    == "import count\nxcount = count.x"
  expect python_of(sample_words, "def f(akihta): f'\{akihta}'\nf(akihta=1), max(x, key=akihta)")
    == "def f(akihta): f'\{akihta}'\nf(akihta=1), max(x, key=len)"
}

test "a glossary word and its Python word are one name, where translating it does no harm" {
  expect python_of(sample_words, "akihta = 1\nf'\{len}'") == "len = 1\nf'\{len}'"
  expect python_of(sample_words, "xcount = 1\nmasinaha(count)") == "count = 1\nprint(count)"
  expect python_of(sample_words, "akihta = akihta(x)\nf'\{akihta}'")
    .starts_with("2:1: error: strings are never")
}

test "a function stays in Cree if it would hide a name that's written in Python" {
  source = "def mihcêt(xs):\n    return xs[0]\n\nprint(mihcêt([1, 2]), max([1, 2]))\n"
  expect python_and_notes(name_words, source) == source + own_note("1:5", "mihcêt", "max")

  start = "from turtle import forward\n\ndef pimohtê(n):\n    forward(2 * n)\n\npimohtê(5)\n"
  expect python_and_notes(name_words, "{start}masinaha(mihcêt(1, 2))\n")
    == "{start}print(max(1, 2))\n{own_note("3:5", "pimohtê", "forward")}"
}

test "a function that would hide nothing is translated" {
  expect python_and_notes(
    name_words,
    "def mihcêt(xs):\n    return xs[0]\n\nmasinaha(mihcêt([1, 2]))\n",
  ) == "def max(xs):\n    return xs[0]\n\nprint(max([1, 2]))\n"
}

test "a definition hides only what's written in Python, in its reach and outside strings" {
  source = each(
    "def mihcêt(): 0\nf'\{max(x)}', x.max, g(max=1)",
    "def mihcêt(): 0\ndef f(max): max",
    "def f():\n def mihcêt(): 0\nmax(x)",
    "class A:\n def mihcêt(s, n=max(x)): max(n)\nA().mihcêt(), A().max()",
    "from x import forward\nclass A:\n def pimohtê(s): forward(1)",
    "def pimohtê(): 0\ndef f():\n from x import forward\n forward()",
    "def pimohtê(): 0\nforward()",
  )
  expect python_and_notes(name_words, source)
    == source.replace("mihcêt", "max").replace("pimohtê", "forward")
}

test "the word stays in Cree only where it refers to the definition" {
  expect python_of(
    name_words,
    "mihcêt(x)\nclass mihcêt(mihcêt): max\ndef f(mihcêt): mihcêt\nx.mihcêt, f'\{mihcêt}'",
  ) == "max(x)\nclass mihcêt(max): max\ndef f(max): max\nx.max, f'\{mihcêt}'"
  expect python_of(name_words, "def mihcêt(): 0\ndef f():\n def mihcêt(): max\nmihcêt()")
    == "def mihcêt(): 0\ndef f():\n def mihcêt(): max\nmihcêt()"
  expect python_of(name_words, "async def mihcêt(): 0\nmax = max(x)")
    == "async def mihcêt(): 0\nmax = max(x)"
  expect python_of(sample_words, "def akihta(x): len(x)\nᐊᑭᐦᑕ(x)")
    == "def akihta(x): len(x)\nlen(x)"
}

test "a value doesn't hide Python's name, though its word is called somewhere" {
  expect python_of(name_words, "mihcêt = mihcêt(1, 2)\nmax(mihcêt, 3)")
    == "mihcêt = max(1, 2)\nmax(mihcêt, 3)"
  expect python_of(name_words, "def f(mihcêt): max(mihcêt, 0)\nmihcêt(f(mihcêt=1), 2)")
    == "def f(mihcêt): max(mihcêt, 0)\nmax(f(mihcêt=1), 2)"
}

test "a called word's value is translated if it hides nothing" {
  source = each(
    "max(1, 2)\nmihcêt = mihcêt(3, 4)",
    "def f(mihcêt): mihcêt\nmax(mihcêt(1, 2), 3)",
    "from x import *\nclass A:\n def f(niya): niya(), self",
    "from x import *\nf'\{self}'\ndef f(niya): f'\{self}'",
    "from x import *\nself()\nniya = 1",
    "from x import *\nself(), niya()\nclass A: niya = 1",
  )
  expect python_and_notes(name_words, source)
    == source.replace("mihcêt", "max").replace("niya", "self")
}

test "a variable doesn't take over what `import *` brought" {
  start = "from turtle import *\nitasinâsowin = \"red\"\ncolor(itasinâsowin)\n\nclass Atim:\n"
  expect python_and_notes(name_words, "{start}    def __init__(niya):\n        self.n = 1\n")
    == "{start}    def __init__(self):\n        self.n = 1\n"
      + own_note("2:1", "itasinâsowin", "color")
}

test "a call is refused if it may come before the variable that stays in Cree" {
  expect python_and_notes(name_words, "def f(x): mihcêt(x)\nmihcêt = f(x)\nmax(mihcêt, 1)")
    == "1:11: error: `mihcêt` could be `max`, or could be your variable. Choose another name for "
      + "the variable"
  source = "from x import y as mihcêt\ndef f(x): mihcêt(x), max(x)"
  expect python_of(name_words, source) == source
}

test "a phrase that would hide a name is refused, since it can't stay in Cree" {
  source = "def xa-xb(x): 0\nmax(x)"
  expect to_python.convert(source, glossary_file.read("xa-xb = max")) fails Refusal {
    remarks: [remark],
  }
    and headlines(source, [remark])
      == "1:5: error: `xa-xb` would hide `max`, and a phrase can't be "
        + "your own name. Choose another name"
}

test "a phrase that holds a value is refused, if it would hide a name" {
  source = each("xa-xb = 1\nmax(x)", "def f(xa-xb): max(x)")
  expect to_python.convert(source, glossary_file.read("xa-xb = max")) fails Refusal {
    remarks: [remark],
  } and remark.message.starts_with("`xa-xb` would hide `max`")
}

test "a word is taken for a function's by the bracket after it, and not by a call" {
  expect python_of(name_words, "def mihcêt(x): 0\nf'\{mihcêt}'")
    .starts_with("2:1: error: strings are never translated")
  source = each(
    "mihcêt = g\n(mihcêt)(1)\nf'\{mihcêt}'",
    "def f(x): (mihcêt)(x)\nmihcêt = g\nmax(mihcêt, 1)",
  )
  expect python_of(name_words, source) == source
}
