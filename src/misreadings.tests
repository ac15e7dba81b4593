// Phrases that could be read in two ways, and which error a program with several gets.
import ./glossary_file
import ./helpers { name_words, python_of, sample_words }
import ./remarks { Refusal }
import ./to_python

test "a phrase that may have the student's name in it is refused" {
  expect python_of(sample_words, "kîkway = 1\nx = namôya kîkway")
    == "2:5: error: `namôya kîkway` could be `None`, or could have your name `kîkway` in it. "
      + "Choose another name"
  expect python_of(sample_words, "kîkway = 1\nx = namôya (kîkway)")
    == "kîkway = 1\nx = not (kîkway)"
  expect python_of(sample_words, "def f(kîwê): pê-kîwê kîwê") == "def f(kîwê): return kîwê"
}

test "the other mark doesn't hide the student's name in a phrase" {
  (name, typed) = (each("kîkway", "kīkway"), each("kîkway", "kīkway"))
  expect python_of(sample_words, "{name} = 1\nx = namōya {typed}")
    == "2:5: error: `namōya {typed}` could be `None`, or could have your name `{typed}` in it. "
      + "Choose another name"
  expect to_python.convert(
    "x.{name} = x.xb = 1\nx.{typed}-xb",
    glossary_file.read("kîkway-xb = count"),
  ) fails Refusal { .. }
}

test "a phrase that may have an imported name in it is refused" {
  expect python_of(sample_words, "from quiz import kîkway\nkîspin namôya kîkway: masinaha(0)")
    == "2:8: error: `namôya kîkway` could be `None`, or could have your name `kîkway` in it. "
      + "Choose another name"
}

// Each way that Python has to give a value to a variable, `N`.
const bindings: List<Text> = [
  "N = 1",
  "N: int = 1",
  "N += 1",
  "(N := 1)",
  "x, *N = y",
  "for N in x: 0",
  "[0 for N in x]",
  "with x as N: 0",
  "try: 0\nexcept E as N: 0",
  "match x:\n case [N]: 0",
  "def N(): 0",
  "class N: 0",
  "def f(N): 0",
  "lambda *N: 0",
  "def f(): global N; N = 1",
  "import N",
  "import N.x",
  "import x as N",
  "from x import N",
  "from x import y as N",
]

// The Python, or else none if a phrase was refused for having a name in it.
fn with_phrases(source: Str) -> Text? {
  words = glossary_file.read("xnot = not\nxnot xb = None\nxa-xb = min")
  outcome = to_python.convert(source, words) catch refusal {
    expect refusal.remarks[0].message.contains("or could have your name")
    return none
  }

  outcome.conversion.converted
}

test "a phrase is refused just when its words can be names, however they got their values" {
  for binding in bindings {
    (xa, xb) = (binding.replace("N", "xa"), binding.replace("N", "xb"))
    for source in ["{xb}\nxnot xb", "{xa}\n{xb}\nxa-xb", "s.xa = 1\n{xb}\ns.xa-xb"] {
      expect (source, with_phrases(source)) == (source, none)
    }

    expect with_phrases("{xa}\nxnot xb, xa-xb") == "{xa}\nNone, min"
  }

  for other in ["import x.xb", "from xb import x", "from x import xb as y", "f(xb=1)", "s.xb = 1"] {
    expect with_phrases("{other}\nxnot xb") == "{other}\nNone"
  }
}

// Each is a program with one error, and part of its message. An earlier one wins.
const rival_errors: List<(Text, Text)> = [
  ("def a(): f'\{masinaha}'", "wouldn't know `masinaha`"),
  ("def b(xa, xb): xa-xb", "could have your name"),
  ("def c(wîhowin): ᐑᐦᐅᐏᐣ = 1; f'\{wîhowin}'", "`ᐑᐦᐅᐏᐣ` and `wîhowin` are one name"),
  ("def d(akihtâson): f'\{akihtâson}', count", "would have nothing to refer to"),
  ("mâmawi = 0; sum += 1; f'\{mâmawi}'", "`sum` and `mâmawi` are one name"),
  ("def mihcêt(): max\ndef f(ᒥᐦᒉᐟ): f'\{mihcêt}'", "wouldn't know `mihcêt`"),
]

test "of two errors, the kind decides which is reported" {
  words = name_words + "\nxa-xb = min\nᒥᐦᒉᐟ = max"
  for index, (winner, message) in rival_errors {
    for (loser, other_message) in rival_errors[index..] {
      expect python_of(words, "{winner}\n{loser}").contains(message)

      // The first kind and the last share an error, which is at the earlier string.
      is_shared = [message, other_message].all(each => each.starts_with("wouldn't know"))
      expected = if is_shared { other_message } else { message }
      expect python_of(words, "{loser}\n{winner}").contains(expected)
    }
  }
}
