// Which variable a glossary word in an f-string shows.
import ./helpers { name_words, python_and_notes, python_of }

fn unknown_in_string(place: Str, word: Str) -> Text {
  "{place}: error: strings are never translated, so Python wouldn't know `{word}` in this one. Work "
    + "out the value before the string, under a name of your own"
}

test "an f-string can't show a function's translated variable, though the function stays in Cree" {
  expect python_and_notes(name_words, """
    def mâmawi(xs):
        mâmawi = 0
        for x in xs:
            mâmawi += x
        print(f"total \{mâmawi}")
        return mâmawi
    print(mâmawi([1, 2]) == sum([1, 2]))
    """)
    == unknown_in_string("5:11", "mâmawi")
}

test "an f-string can't show a translated parameter, though the module's variable stays in Cree" {
  expect python_and_notes(name_words, """
    def show(mihcêt):
        print(f"best \{mihcêt}")
    mihcêt = mihcêt(1, 2)
    show(max(mihcêt, 7))
    """)
    == unknown_in_string("2:11", "mihcêt")
}

test "an f-string can't show a comprehension's translated variable, with either mark" {
  expect python_and_notes(name_words, """
    mâmawi = mâmawi([1, 2])
    print(mâmawi, sum([3]))
    print([f"\{māmawi}" for mâmawi in [7]])
    """)
    == unknown_in_string("3:8", "māmawi")
}

test "an f-string can't show a class's translated variable, where the word stands for an import" {
  expect python_and_notes(name_words, """
    from turtle import forward
    def pimohtê(n):
        forward(2 * n)
    pimohtê(5)
    class Walk:
        pimohtê = 3
        print(f"\{pimohtê} steps")
    """)
    == unknown_in_string("7:11", "pimohtê")
}

test "an f-string can't show a class's variable that's translated for a method of the same word" {
  expect python_and_notes(
    name_words,
    "akihtâson = x.akihtâson()\nclass A:\n akihtâson = 2\n f'\{akihtâson}'",
  ) == unknown_in_string("4:2", "akihtâson")
}

test "an f-string can't show a running total that's in Python's spelling" {
  expect python_and_notes(
    name_words,
    "akihtâson = 0\ndef f(count):\n akihtâson += 1\n f'\{akihtâson}'",
  ) == unknown_in_string("4:2", "akihtâson")
}

test "an f-string can't look past a variable in the other script, unless plain code would too" {
  rest = "from x import name\ndef f(ᐑᐦᐅᐏᐣ): f'\{wîhowin}'"
  expect python_and_notes(name_words, "def wîhowin(): 0\n{rest}")
    == unknown_in_string("3:15", "wîhowin")
  expect python_of(name_words, "wîhowin = 0\n{rest}, wîhowin") == "wîhowin = 0\n{rest}, wîhowin"
}

test "an inner variable that no f-string shows is still translated" {
  expect python_of(name_words, """
    def mâmawi(xs):
        return 0
    def show(mâmawi):
        masinaha(mâmawi)
    show(7)
    masinaha(f"\{mâmawi([1, 2])}", sum([1, 2]))
    """)
    == """
      def mâmawi(xs):
          return 0
      def show(sum):
          print(sum)
      show(7)
      print(f"\{mâmawi([1, 2])}", sum([1, 2]))
      """
}

test "an f-string shows its own variable or function, if that stays in Cree" {
  variables = """
    mâmawi = sum([1, 2])
    def show(mâmawi):
        masinaha(f"total \{mâmawi}")
    show(7)
    masinaha(f"\{mâmawi}")
    """
  function = """
    def mâmawi(xs):
        total = 0
        for x in xs:
            total += x
        masinaha(f"total \{total}")
        return total
    def show():
        masinaha(f"\{mâmawi([1, 2])}")
    show()
    masinaha(sum([1, 2]))
    """
  source = each(variables, function)
  expect python_of(name_words, source) == source.replace("masinaha", "print")
}

const hiding_function = "def mâmawi(): 0\nsum(x)\n"

test "the error is at the first f-string whose word Python wouldn't know, for either reason" {
  (missed, unknown) = ("lambda mâmawi: f'\{mâmawi}'\n", "f'\{mihcêt}'\n")
  expect python_and_notes(name_words, hiding_function + missed + unknown)
    == unknown_in_string("3:16", "mâmawi")
  expect python_and_notes(name_words, hiding_function + unknown + missed)
    == unknown_in_string("3:1", "mihcêt")
  expect python_and_notes(name_words, hiding_function + missed + missed)
    == unknown_in_string("3:16", "mâmawi")
}

test "an f-string's word is looked for as it would be outside the string" {
  (rest, place) = each(
    ("def f(mâmawi):\n def g(): f'\{mâmawi}'", "4:11"),
    ("def f():\n f'\{mâmawi}'\n def mâmawi(): 0", "4:2"),
    ("def f():\n mâmawi = 0\n def g():\n  nonlocal mâmawi\n  f'\{mâmawi}'", "7:3"),
    ("def f(mâmawi): f'\{[mâmawi for x in y]}'", "3:16"),
    ("def f(mâmawi): f'\{x:\{mâmawi}}'", "3:16"),
    ("def f(mâmawi): f'\{(mâmawi := mâmawi + 1)}'", "3:16"),
    ("def f():\n from x import mâmawi\n f'\{mâmawi()}'", "5:2"),
    ("class A:\n for x in y:\n  f'\{mâmawi}'\n  mâmawi = x", "5:3"),
  )
  expect python_and_notes(name_words, hiding_function + rest) == unknown_in_string(place, "mâmawi")
}

test "a translated variable that an f-string doesn't mean is no reason to refuse it" {
  rest = each(
    "def f(mâmawi=f'\{mâmawi}'): 0",
    "[0 for mâmawi in f'\{mâmawi}']",
    "class A: mâmawi = f'\{mâmawi}' if x else 0",
    "for x in y:\n class A:\n  f'\{mâmawi}'\n  mâmawi = x",
    "class A:\n mâmawi = 1\n def f(self): f'\{mâmawi}'",
    "def f(mâmawi):\n def g():\n  global mâmawi\n  f'\{mâmawi}'",
    "def f(mâmawi): f'\{[mâmawi for mâmawi in x]} \{(lambda mâmawi: mâmawi)(1)}'",
    "def f(sum): f'\{mâmawi}'",
  )
  expect python_of(name_words, hiding_function + rest).starts_with(hiding_function)
}

test "an f-string can't show an import under its word, though a later value stays in Cree" {
  (source, place) = each(
    ("def f(pimohtê):\n from x import pimohtê\n f'\{pimohtê}'\n pimohtê = 1", "3:2"),
    ("pimohtê = 0\nfrom x import pimohtê\npimohtê = f'\{pimohtê}'", "3:11"),
    ("pimohtê = 0\nclass A:\n from x import pimohtê\n f'\{pimohtê}'\n pimohtê = 1", "4:2"),
  )
  expect python_and_notes(name_words, source) == unknown_in_string(place, "pimohtê")
}

test "an f-string can show a value from before an import under its word, or from after it" {
  source = each(
    "pimohtê = 0\nf'\{pimohtê}'\nfrom x import pimohtê\npimohtê = 1\nf'\{pimohtê}'",
    "from x import pimohtê\nfor n in y:\n if n: f'\{pimohtê}'\n pimohtê = n",
    "def f():\n global pimohtê\n pimohtê = 1\nfrom x import pimohtê\nf(), f'\{pimohtê}'\npimohtê = 2",
  )
  expect python_of(name_words, source) == source.replace("import pimohtê", "import forward")
}
