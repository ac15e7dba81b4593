// Names that an f-string would split in two.
import ./helpers { name_words, python_and_notes, python_of }

fn split_name(place: Str, other: Str, shown: Str) -> Text {
  "{place}: error: `{other}` and `{shown}` are one name, but `{shown}` stays in Cree for an "
    + "f-string, so Python would take them for two. Spell them alike, or choose another name"
}

test "an f-string doesn't split a name that's given a value in two spellings" {
  expect python_and_notes(name_words, "wîhowin = 'a'\nᐑᐦᐅᐏᐣ = 'b'\nmasinaha(f'\{wîhowin}')")
    == split_name("2:1", "ᐑᐦᐅᐏᐣ", "wîhowin")
  expect python_and_notes(name_words, """
    class Dog:
        def __init__(self):
            self.name = "Ann"
    d = Dog()
    d.wîhowin = "Bo"
    masinaha(f"\{d.wîhowin}", d.name)
    """)
    == split_name("3:14", "name", "wîhowin")
}

test "an f-string doesn't part a name from an update, or from a word that would find another value" {
  (source, place, other, shown) = each(
    (
      "akihtâson = 0\nf'\{akihtâson}'\ndef f(): global count; x and count; count = 1",
      "3:37",
      "count",
      "akihtâson",
    ),
    ("mâmawi = 0\nsum += 1\nf'\{mâmawi}'", "2:1", "sum", "mâmawi"),
    ("name = 1\nwîhowin = 2\nᐑᐦᐅᐏᐣ, f'\{wîhowin}'", "3:1", "ᐑᐦᐅᐏᐣ", "wîhowin"),
    (
      "class A:\n def f(self): self.name\nclass B(A): wîhowin = 1\nf'\{B.wîhowin}'",
      "2:20",
      "name",
      "wîhowin",
    ),
    ("try: from x import wîhowin\nexcept: wîhowin = 1\nf'\{wîhowin}'", "1:20", "name", "wîhowin"),
  )
  expect python_and_notes(name_words, source) == split_name(place, other, shown)
}

test "a member that an f-string reads before it's set is the one in Python's spelling" {
  start = "class A:\n def f(self): self.name = 1\n def g(self): "
  rest = each("self.wîhowin = f'\{self.wîhowin}!'", "f'\{self.wîhowin}'; self.wîhowin = 2")
  expect python_and_notes(name_words, start + rest) == split_name("2:20", "name", "wîhowin")
}

test "separate variables, and members of unrelated classes, may be spelled differently" {
  source = """
    def f(wîhowin):
        return f"\{wîhowin}"
    def g(ᐑᐦᐅᐏᐣ):
        return ᐑᐦᐅᐏᐣ
    class Dog:
        def __init__(self):
            self.name = "Ann"
    class Cat:
        def __init__(self):
            self.wîhowin = "Bo"
    d = Dog()
    c = Cat()
    print(f(1), g(2), d.name, f"\{c.wîhowin}")
    """
  expect python_of(name_words, source) == source.replace("ᐑᐦᐅᐏᐣ", "name")
}

test "spellings that differ only in their marks aren't split" {
  expect python_of(name_words, "wîhowin = 1\nwīhowin = 2\nf'\{wîhowin}'\ndef f(ᐑᐦᐅᐏᐣ): 0")
    == "wîhowin = 1\nwîhowin = 2\nf'\{wîhowin}'\ndef f(name): 0"
}
