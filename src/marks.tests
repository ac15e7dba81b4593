import ./helpers { python_of }

const marked_words = "mâmawi = sum\nwīhowin = name\nêkwa = and\nnamôya kîkway = None"

// In the template, `@` is the word with the marks that win, and `~` is the word with the others.
fn check_made_alike(template: Str, spellings: (Str, Str)) {
  (winner, other) = each(spellings, (spellings.1, spellings.0))
  source = template.replace("@", winner)
  expect python_of(marked_words, source.replace("~", other)) == source.replace("~", winner)
}

test "a word that stays in Cree gets the first marks that were typed" {
  template = each(
    "@ = sum(x)\nprint(~, 'māmawi')  # māmawi",
    "def @(n): return ~(sum(n))\n~(1)",
    "def f(@): return sum(~)\nf(~=1)",
    "@ = sum(x)\ndef f():\n global ~\n ~ += 1",
    "def f(@):\n def g():\n  nonlocal ~\n  ~ = sum(x)",
    "class A:\n @ = 1\n n = sum(~)\nA().~",
    "class @:\n def f(self, x): sum(x)\nclass B(~): 0",
  )
  check_made_alike(template, ("mâmawi", each("māmawi", "ma\u{304}mawi")))
}

test "a keyword that's used as a name gets the first marks that were typed" {
  template = each(
    "@ = 1\nprint(~ + 1)",
    "x.@ = 1\nx.~",
    "import m\nm.@ = 1\nm.~",
    "@ = 1\nclass A: ~ = ~",
    "@ = 1\nclass A: ~ += 1",
    "def f(@): 0\nfs[0](~=1)",
  )
  check_made_alike(template, ("êkwa", "ēkwa"))
}

test "the marks in an f-string or an import win" {
  template = each(
    "~ = 1\nf'\{@}', ~",
    "def f(~): f'\{@}'\nf(~=1)",
    "def f(~): ~\nf'\{f(@=1)}'",
    "class A:\n def f(self): self.~ = f'\{self.@}'",
  )
  check_made_alike(template, each(("wîhowin", "wīhowin"), ("êkwa", "ēkwa")))
  expect python_of(marked_words, "êkwa = 0\nfrom m import ēkwa") == "ēkwa = 0\nfrom m import ēkwa"
}

test "a word that stays in Cree for two reasons is still one name with either mark" {
  check_made_alike("def f(@): return ~, f'\{@}'\nsum(x)", ("mâmawi", "māmawi"))
}

test "each variable keeps its own marks, and so does another module's name" {
  source = each(
    "def f(wîhowin): f'\{wîhowin}'\nwīhowin = 1\nf'\{wīhowin}'",
    "x.wîhowin = wīhowin = 1\nf'\{x.wîhowin} \{wīhowin}'",
    "māmawi = sum(x)\nma\u{304}mawi",
    "êkwa = 0\nfrom m import ēkwa as x",
  )
  expect python_of(marked_words, source) == source
}

test "a name that's no entry is written as it was typed, so two of them stay two" {
  source = each(
    "nîso, nīso = 1, 2\nf'\{nîso} \{nīso}'",
    "kîkway, kīkway = 1, 2",
    "def f(nîso): 0\nfs[0](nīso=1)",
  )
  expect python_of(marked_words, source) == source
}

test "a program is refused if its strings have one variable with both marks" {
  expect python_of(marked_words, "wîhowin = 1\nf'\{wîhowin}'\nx = f'\{wīhowin}'")
    == "3:5: error: Python would take `wīhowin` and `wîhowin` for two names, and strings and "
      + "imports are never changed. Type the same marks in both"
}

test "a refusal names a word with the marks at its place" {
  (template, start) = each(
    ("def f(~, @): sum(x)", "1:15: error: duplicate argument '@'"),
    ("def f(~, sum=0): f'\{~}'\nfs[0](@=1)", "2:7: error: your parameter `@`"),
    ("def f(sum): ~ = f'\{@}'", "1:22: error: `@` would have nothing"),
  )
  (here, elsewhere) = each(("mâmawi", "māmawi"), ("māmawi", "mâmawi"))
  expect python_of(marked_words, template.replace("@", here).replace("~", elsewhere))
    .starts_with(start.replace("@", here))
}

test "a label takes the marks of the field that it fills" {
  check_made_alike("'\{@}'.format(~=1)", each(("wîhowin", "wīhowin"), ("êkwa", "ēkwa")))
  expect python_of(
    marked_words,
    "'\{wîhowin}'.format(wīhowin=wīhowin), '\{wīhowin}'.format(wîhowin=1)",
  ) == "'\{wîhowin}'.format(wîhowin=name), '\{wīhowin}'.format(wīhowin=1)"
  expect python_of(marked_words, "'\{nîso}'.format(nīso=1)") == "'\{nîso}'.format(nīso=1)"
}

test "a label that can't take its field's marks is refused" {
  expect python_of(marked_words, "'\{wīhowin} \{wîhowin}'.format(wîhowin=1)")
    .starts_with("1:30: error: Python would take `wîhowin` and `wīhowin` for two names")
  expect python_of(marked_words, "f\"\{'\{wîhowin}'.format(wīhowin=1)}\"")
    .starts_with("1:1: error: strings are never translated, so Python wouldn't know `wīhowin`")
}
