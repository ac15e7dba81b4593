import ./glossary_file
import ./helpers { headlines, sample_glossary, sample_text }
import ./to_python

fn hint_for(word: Str, glossary_text: Str = sample_text) -> Text? {
  nearest(word, glossary_file.read(glossary_text), _ => true)?.spelling
}

test "capitals and accents are ignored, however they're typed" {
  expect hint_for(each("tapwe", "TÂPWÊ", "tápwé", "Tāpwē", "Ta\u{302}pwe", "ｔapwe")) == "tâpwê"
}

test "one character may be added, dropped or changed, but no more" {
  expect hint_for(each("xtapwe", "taapwe", "tapwex", "apwe", "tapw", "Tepwê", "tapwa")) == "tâpwê"
  expect hint_for(each("tpawe", "tap", "xtapwex", "tepwa", "")) is none
  expect hint_for(each("ᑭᐢᐱᐣ", "ᑮᐱᐣ")) == "ᑮᐢᐱᐣ"
}

test "an entry's word needs three characters to be near after a slip, whatever their size" {
  words = "pe\u{302}-kîwê = return\nᑖᐻ = True\nᑯᑕᐠ = else"
  expect hint_for(each("p", "pa", "pet", "ᑕᐻ", "ᑖᐻᐤ"), words) is none
  expect hint_for("Pe", words) == "pe\u{302}-kîwê"
  expect hint_for("ᑯᑕ", words) == "ᑯᑕᐠ"
}

test "any word of a phrase leads to the whole entry, as the teachers wrote it" {
  words = "Mâka  kîspin = elif"
  expect hint_for(each("maka", "kîspin", "kispi"), words) == "Mâka  kîspin"
}

test "the nearest wins, then a one-word entry, then the first that's listed" {
  expect hint_for("xaaa", "xaab = a\nxb xâaa = b") == "xb xâaa"
  expect hint_for("xaaa", "xb-xâaa = a\nxb xâaa = b\nxaâa = c") == "xaâa"
  expect hint_for("xaaa", "xaac = a\nxaab = b") == "xaac"
  expect hint_for("xaaa", "xc xaab = a\nxb xaab = b") == "xc xaab"
}

test "a word that's an entry has no hint" {
  expect hint_for(each("tâpwê", "ta\u{302}pwe\u{302}", "tāpwē", "kîspin")) is none
}

// What follows the program's error.
fn notes_for(source: Str) -> Text {
  words = sample_glossary()
  _ = to_python.convert(source, words) catch refusal {
    return headlines(source, added_to(refusal, source, words).remarks[1..])
  }

  panic("the program wasn't refused")
}

test "a syntax error has a note at the first word of its line that's near a keyword" {
  expect notes_for("tapwe = 1\nkispin x ekwa y: 0") == "2:1: note: did you mean `kîspin`?"
  expect notes_for("ᑮᐢᐱᐣ ᓇᒨᔭ ᑮᑿᕀ ᐊᐦᐳ y: 0") == "1:14: note: did you mean `ᐊᐦᐴ`?"
  expect notes_for("\u{feff}maka kîspin x: 0") == "1:1: note: did you mean `mâka kîspin`?"
  expect notes_for("def f():\r\tpe-kiwe 1") == "2:2: note: did you mean `pê-kîwê`?"
  expect notes_for("xmach x:\n case 1: 0") == "1:1: note: did you mean `xmatch`?"
}

test "an error that tokenize or the compiler finds has a note at a word that's near a keyword" {
  expect notes_for("if x:\n    y\n  kotakk: 0") == "3:3: note: did you mean `kotak`?"
  expect notes_for("x = (tapwe") == "1:6: note: did you mean `tâpwê`?"
  expect notes_for("return tapwe") == "1:8: note: did you mean `tâpwê`?"
}

test "only the entries for keywords count" {
  expect notes_for("masinah 1") == ""
  expect notes_for("masinah 1, tapwe") == "1:12: note: did you mean `tâpwê`?"
}

test "there's no note for a word in a string or a comment, on another line, or in a phrase" {
  source = each(
    "1 'kispin' f'\{tapwe}'  # kispin",
    "x = 'kispin",
    "x = \"a kispin",
    "x = '''\nkispin''' 1",
    "''' kispin",
    "tapwe\n1 1\ntapwe",
    "mâka kîspin 1: 0",
  )
  expect notes_for(source) == ""
}

test "a refusal that isn't for syntax has no hint" { expect notes_for("tapwe = f'\{tâpwê}'") == "" }

test "the hint comes before the other notes" {
  expect notes_for("class = 1\nkispin class: 0")
    .starts_with("2:1: note: did you mean `kîspin`?\n1:1: note: your name `class`")
}
