// Labels, such as the `x` in `f(x=1)`.
import ./glossary_file
import ./helpers { name_words, python_and_notes, python_of, sample_words, stranded }
import ./remarks { Refusal }
import ./to_python

test "a parameter's labels are renamed with it, but not those of other people's functions" {
  expect python_of(sample_words, "def f(len): akihta(len)\nf(len=1), g(len=1)")
    == "def f(len_1): len(len_1)\nf(len_1=1), g(len=1)"
}

test "a label is spelled as its function's parameter is, whichever way the student wrote it" {
  expect python_of(name_words, "def f(max): mihcêt(max, 0)\nf(mihcêt=1), g(mihcêt=1)")
    == "def f(max_1): max(max_1, 0)\nf(max_1=1), g(max=1)"
  expect python_of(
    name_words,
    "def f(count, akihtâson): 0\ndef g(akihtâson): 0\nf(akihtâson=1, count=2), g(count=1)",
  ) == "def f(count_1, count): 0\ndef g(count): 0\nf(count=1, count_1=2), g(count=1)"
  expect python_of(
    name_words,
    "class A:\n def __init__(s, max): mihcêt\nclass B(A): mihcêt = 1\nB(mihcêt=1)",
  ) == "class A:\n def __init__(s, max_1): max\nclass B(A): max = 1\nB(max_1=1)"
}

test "a label is refused if it can't be renamed with its parameter" {
  expect python_and_notes(name_words, "def f(max): mihcêt(max, 0)\npartial(f, max=3)")
    == stranded("2:12", "max")
  expect python_of(name_words, "def f(max): mihcêt\ng(x, max=3), g(f(1), max=3), g(x, f, max=3)")
    == "def f(max_1): max\ng(x, max=3), g(f(1), max=3), g(x, f, max=3)"
}

test "a label that can't be followed is refused in an f-string, or if its parameter stays in Cree" {
  (source, place) = each(
    ("def f(count, akihtâson): 0\nf'\{fs[0](count=1)}'", "2:1: error: your parameter `count`"),
    ("def f(mihcêt, max=0): f'\{mihcêt}'\nfs[0](mihcêt=1)", "2:7: error: your parameter `mihcêt`"),
  )
  expect python_and_notes(name_words, source)
    == "{place} clashes with the glossary, but this label could be for another function. "
      + "The parameter needs another name"
}

test "a label for an outside base's method isn't renamed with the student's parameter" {
  expect python_of(name_words, """
    import threading
    class Runner(threading.Thread):
        def __init__(self, name):
            super().__init__(name=name)
            wîhowin = name.upper()
    masinaha(Runner(name="Ann").name)
    """)
    == """
      import threading
      class Runner(threading.Thread):
          def __init__(self, name_1):
              super().__init__(name=name_1)
              name = name_1.upper()
      print(Runner(name_1="Ann").name)
      """
}

test "a label for a built-in doesn't stay in Cree with the parameter of a method of its name" {
  source = """
    class Trip:
        def __init__(self, iskwâyâc):
            self.iskwâyâc = iskwâyâc
        def print(self):
            print(f"to \{self.iskwâyâc}", iskwâyâc="!")
    Trip(iskwâyâc="home").print()
    """
  expect python_of(name_words, source) == source.replace("iskwâyâc=\"!\"", "end=\"!\"")
}

test "a label for a built-in class's method isn't renamed" {
  expect python_of(
    name_words,
    "class A(OSError):\n def __init__(s, max): OSError.__init__(s, max=mihcêt)",
  ) == "class A(OSError):\n def __init__(s, max_1): OSError.__init__(s, max=max)"
}

test "a label has to suit the method that it reaches, and not just another of that name" {
  start = "class A:\n def f(s, name): 0\nclass B(A):\n def f(s, wîhowin): f'\{wîhowin}'; "
  call = each("super().f(", "A.f(s, ", "A().f(")
  expect python_and_notes(name_words, "{start}{call}wîhowin=1)")
    == stranded("4:{35 + call.size}", "wîhowin")
}

test "a label is refused if `super()` may reach either kind of method" {
  source = "class A:\n def f(s, max): mihcêt\nclass B(dict, A):\n def g(s): super().f(max=1)"
  expect python_and_notes(name_words, source)
    == "4:22: error: your parameter `max` clashes with the glossary, but `super()` could reach your "
      + "method or one from outside the program. The parameter needs another name"
}

test "`super()` reaches the latest class of that name, unless its definition may be skipped" {
  (base, heir) =
    ("class A:\n  def f(s, max): mihcêt\n", "class B(A):\n def g(s): super().f(max=1)\n")
  source = "class A(dict): 0\n{base}{heir}class A(dict): 0"
  expect python_of(name_words, source) == source.replace("max", "max_1").replace("mihcêt", "max")
  expect python_and_notes(name_words, "class A(dict): 0\nif x:\n {base}{heir}")
    .starts_with("6:22: error: your parameter")
}

test "a label that a field of its string names stays as written" {
  call = "(\"tânisi \{wîhowin} \{count}\".format"
  expect python_and_notes(
    name_words,
    "wîhowin = \"Mary\"\nmasinaha{call}(wîhowin=wîhowin, akihtâson=2))\n",
  ) == "name = \"Mary\"\nprint{call}(wîhowin=name, count=2))\n"
}

test "a label is translated unless a field of the string that it's passed to names it" {
  source = each(
    "'\{\{wîhowin}} \{0.wîhowin} \{x[wîhowin]} wîhowin'.format(wîhowin =1)",
    "'\{wîhowin}'.format(dict(wîhowin =1)), '\{wîhowin}'.join(wîhowin =1)",
    "s = '\{wîhowin}'; s.format(wîhowin =1)",
    "'\{wîhowin \\ud800} } \{'.format(wîhowin =1)",
  )
  expect python_and_notes(name_words, source) == source.replace("wîhowin =", "name =")
}

test "a field keeps its label in an f-string, after one, and where `format` is in Cree" {
  words = glossary_file.read("xa = name\nxformat = format")
  source =
    each("f\"\{'\{xa}'.format(xa=1)}\"", "f'\{x} \{\{xa}}'.format(xa=1)", "'\{xa}'.xformat(xa=1)")
  expect to_python.convert(source, words).conversion.converted
    == source.replace("xformat", "format")
}

test "a label that Python can't take as it's written is refused, if a field names it" {
  expect python_of(sample_words, "class = 1\n'\{class}'.format(class=class)")
    .starts_with("2:18: error: invalid syntax")
  expect to_python.convert(
    "'\{xa-xb}'.format(xa-xb=1)",
    glossary_file.read("xa-xb = name"),
  ) fails Refusal { .. }
}
