import ./glossary_file
import ./helpers { headlines, sample_glossary }

// The Python, or else why it was refused.
fn python_of(source: Str) -> Text {
  python = convert(source, sample_glossary()) catch refusal {
    return headlines(source, refusal.remarks)
  }

  python.converted
}

test "words in either script are translated, and Python's own may be mixed in" {
  expect python_of("ᑮᐢᐱᐣ tâpwê:\r\n\tmasinaha(ᐊᑭᐦᑕ(x))\r\nelse: pass")
    == "if True:\r\n\tprint(len(x))\r\nelse: pass"
}

test "only whole words are translated" {
  source = "kîspinx = xkîspin + kîspin_ + Kîspin + kîspin2 + ᑮᐢᐱᐣᐣ + kotak\u{302}"
  expect python_of(source) == source
}

test "accents may be typed either way" {
  expect python_of("\u{feff}x = ta\u{302}pwe\u{302}") == "\u{feff}x = True"
}

test "strings and comments are left alone" {
  expect python_of("masinaha('kîspin', f'tâpwê \{x}', '''\nᑖᐻ''')  # masinaha")
    == "print('kîspin', f'tâpwê \{x}', '''\nᑖᐻ''')  # masinaha"
}

test "the longest phrase wins, with any spaces between its words" {
  expect python_of("x = namôya{each(" ", " \t ", "\u{202f}")}kîkway") == "x = None"
  expect python_of("x = namôya y, namôya namôya kîkway") == "x = not y, not None"
}

test "a phrase doesn't cross a line or a string" {
  expect python_of("x = (namôya\n kîkway)") == "x = (not\n kîkway)"
  expect python_of("x = namôya ''.kîkway") == "x = not ''.kîkway"
}

test "a hyphen joins a word only as the glossary has it" {
  expect python_of("def f(): pê-kîwê n-akihta(x), pê - kîwê")
    == "def f(): return n-len(x), pê - kîwê"
}

test "an error has its place in the student's text" {
  expect python_of("x = 1\nᑮᐢᐱᐣ ᓇᒨᔭ ᑮᑿᕀ\n  x") == "2:13: error: expected ':'"
  expect python_of("x = namôya kîkway + kotak") == "1:21: error: invalid syntax"
  expect python_of("masinaha(akihta(x") == "1:16: error: '(' was never closed"
}

test "an error quotes the student's word" {
  expect python_of("x = ᑖᐻ; ᐯ ᑮᐍ x") == "1:9: error: 'ᐯ ᑮᐍ' outside function"
}

test "a word can't become a string's prefix" {
  expect convert("x = ᐊ'a'", glossary_file.read("ᐊ = f")) fails Refusal { .. }
}
