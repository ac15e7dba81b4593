// The members of classes, and the words after a dot.
import ./glossary_file
import ./helpers { headlines, name_words, python_and_notes, python_of, sample_words, stranded }
import ./remarks { Refusal }
import ./to_python

fn guessed_owner(place: Str, name: Str) -> Text {
  "{place}: error: your member `{name}` clashes with the glossary, but this could be something "
    + "else's. The member needs another name"
}

test "one class's two members stay apart, and two classes may share a method" {
  expect python_of(
    sample_words,
    "class A:\n def f(self, count): self.count, self.xcount = count, 0\nA().f(count=A().count)",
  )
    == "class A:\n def f(self, count_1): self.count_1, self.count = count_1, 0\nA().f(count_1=A().count_1)"
  expect python_of(sample_words, "class A: count = 1\nclass B: xcount = 2")
    == "class A: count = 1\nclass B: count = 2"
}

test "a parameter's clash doesn't rename a member that a glossary word may mean" {
  expect python_of(
    name_words,
    "class A:\n def __init__(self, max): self.max = mihcêt(max, 0)\nA(max=1), x.mihcêt",
  ) == "class A:\n def __init__(self, max_1): self.max = max(max_1, 0)\nA(max_1=1), x.max"
}

test "an attribute is spelled as its class's member is, and is refused if the class isn't known" {
  classes = "class A: count = akihtâson = 0\nclass B: count = 0\n"
  renamed = "class A: count_1 = count = 0\nclass B: count_1 = 0\n"
  expect python_of(
    name_words,
    "{classes}a = A(); b = B(); a.akihtâson, b.akihtâson, B.akihtâson, a.count",
  ) == "{renamed}a = A(); b = B(); a.count, b.count_1, B.count_1, a.count_1"
  expect python_of(name_words, "{classes}class C(A):\n def f(self): self.count = niya.akihtâson")
    == "{renamed}class C(A):\n def f(self): self.count_1 = self.count"
  expect python_and_notes(
    name_words,
    "{classes}{each("x = A(); x = B()", "x = f()", "x = B(); [0 for x in y]")}\nx.akihtâson",
  )
    == "4:3: error: your name `count` has to change in one function or class and not in another, "
      + "and this could belong to either. Choose another name"
  expect python_and_notes(name_words, "{classes}x.count") == guessed_owner("3:3", "count")
  expect python_of(name_words, "class A: count = akihtâson = 0\nA.count = x.akihtâson")
    == "class A: count_1 = count = 0\nA.count_1 = x.count"
}

test "a renamed member's owner isn't guessed" {
  expect python_and_notes(name_words, """
    class Atim:
        def __init__(self):
            self.count = 1
            self.akihtâson = 2

    def ones(x):
        return x.count(1)

    masinaha(ones([1, 1]))
    """)
    == guessed_owner("7:14", "count")
}

test "a list's or a string's own method isn't renamed with the student's member" {
  (start, renamed) = ("class A: count = akihtâson = 0\n", "class A: count_1 = count = 0\n")
  rest = each(
    "[1].count(1), 'a'.count('a'), (1, 2).akihtâson(1)",
    "a = []; a = [x for x in y]; a.count(1)",
    "s.a = list(x); s.a.count(1), tuple(x).count(1)",
  )
  expect python_of(name_words, start + rest) == renamed + rest.replace("akihtâson", "count")
}

test "a module's own member isn't renamed with the student's" {
  expect python_of(
    name_words,
    "import itertools\nclass A: count = akihtâson = 0\nitertools.count()",
  ) == "import itertools\nclass A: count_1 = count = 0\nitertools.count()"
}

test "an imported name that may lead to the student's object isn't taken for a module" {
  rest = each("m.f(A).count", "m.a[0].count", "m.a = A; m.a.count", "def f(m): m.count")
  expect python_and_notes(name_words, "class A: count = akihtâson = 0\nimport m\n{rest}")
    == guessed_owner("3:{rest.size - "count".size + 1}", "count")
}

test "an owner that may be the student's object isn't taken for a list" {
  rest = each("a = []; a = A(); a.count", "a, b = [A(), 1]; a.count", "list = A; list().count")
  expect python_and_notes(name_words, "class A: count = akihtâson = 0\n{rest}")
    == guessed_owner("2:{rest.size - "count".size + 1}", "count")
}

test "nothing is refused for a guess where no spelling depends on it" {
  expect python_of(
    name_words,
    "count = akihtâson = 0\nx.count, fs[0](count=1)\nclass A(list):\n def count(s): 0",
  ) == "count_1 = count = 0\nx.count, fs[0](count=1)\nclass A(list):\n def count(s): 0"
  expect python_of(name_words, "def f(count, akihtâson): x.count\nfs[0](akihtâson=1)")
    == "def f(count_1, count): x.count\nfs[0](count=1)"
  expect python_of(name_words, "def f(class): x.class\nx.class = fs[0](class=1)")
    == "def f(class_1): x.class_1\nx.class_1 = fs[0](class_1=1)"
}

test "the word for `self` still tells a member's owner, once it's in an f-string" {
  expect python_and_notes(name_words, """
    class Dog:
        def __init__(niya, wîhowin):
            niya.wîhowin = wîhowin
        def __str__(niya):
            return f"\{niya.wîhowin}"
    d = Dog("Rex")
    print(d, d.name)
    """)
    == stranded("7:12", "name")

  source = """
    class A:
        def __init__(niya):
            niya.name, niya.wîhowin, niya.age = "Ann", "Bo", 3
            print(f"\{niya.age}", niya.name, niya.wîhowin)
    """
  expect python_of(name_words, source)
    == source.replace("name", "name_1").replace("wîhowin", "name")
}

test "a class doesn't lose its `__str__` for a clash in another class" {
  source = "class A:\n def __str__(s): 0\nclass B:\n def __str__(s): 0\n def xa(s): 0"
  expect to_python.convert(source, glossary_file.read("xa = __str__")) fails Refusal { remarks }
    and headlines(source, remarks)
      == "2:6: error: your name `__str__` has to change, since the program also uses the glossary's "
        + "word for it, but Python looks for it by that name. Spell it in one way throughout"
}

test "a member that Python looks for keeps its name, or the program is refused" {
  name = each("__init__", "__eq__", "__slots__", "__doc__")
  member = each("def N(s): 0", "N = 0", "def f(s): s.N = 0").replace("N", name)
  words = glossary_file.read("xa = {name}")
  start = "class A:\n {member}\n"
  clash = each(
    "class B: N = xa = 0",
    "class B:\n def f(self): self.N = self.xa = 0",
    "from x import *\nclass B: N = 0; y = xa",
    "def f(N, xa): 0\nf(N=1, xa=2)",
  )
  expect to_python.convert(start + clash.replace("N", name), words) fails Refusal {
    remarks: [remark],
  } and remark.message.contains("Python looks for it")

  expect to_python.convert("{start}class B: xa = 0\nA().xa", words).conversion.converted
    == "{start}class B: {name} = 0\nA().{name}"
}
