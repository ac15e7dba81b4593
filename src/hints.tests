import ./glossary_file
import ./helpers { sample_text }

fn hint_for(word: Str, glossary_text: Str = sample_text) -> Text? {
  nearest(word, glossary_file.read(glossary_text), _ => true)?.spelling
}

test "capitals and accents are ignored, however they're typed" {
  expect hint_for(each("tapwe", "TÂPWÊ", "tāpwē", "Ta\u{302}pwe", "ｔapwe")) == "tâpwê"
}

test "one character may be added, dropped or changed, but no more" {
  expect hint_for(each("xtapwe", "taapwe", "tapwex", "apwe", "tapw", "Tepwê", "tapwa")) == "tâpwê"
  expect hint_for(each("tpawe", "tap", "xtapwex", "tepwa", "")) is none
  expect hint_for(each("ᑭᐢᐱᐣ", "ᑮᐱᐣ")) == "ᑮᐢᐱᐣ"
}

test "an entry's word needs three characters to be near after a slip, whatever their size" {
  words = "pe\u{302}-kîwê = return\nᑖᐻ = True\nᑯᑕᐠ = else"
  expect hint_for(each("p", "pa", "pet", "ᑕᐻ", "ᑖᐻᐤ"), words) is none
  expect hint_for("Pe", words) == "pe\u{302}-kîwê"
  expect hint_for("ᑯᑕ", words) == "ᑯᑕᐠ"
}

test "any word of a phrase leads to the whole entry, as the teachers wrote it" {
  words = "Mâka  kîspin = elif"
  expect hint_for(each("maka", "kîspin", "kispi"), words) == "Mâka  kîspin"
}

test "the nearest wins, then a one-word entry, then the first that's listed" {
  expect hint_for("xaaa", "xaab = a\nxb xâaa = b") == "xb xâaa"
  expect hint_for("xaaa", "xb-xâaa = a\nxb xâaa = b\nxaâa = c") == "xaâa"
  expect hint_for("xaaa", "xaac = a\nxaab = b") == "xaac"
  expect hint_for("xaaa", "xc xaab = a\nxb xaab = b") == "xc xaab"
}

test "a word that's an entry has no hint" {
  expect hint_for(each("tâpwê", "ta\u{302}pwe\u{302}", "kîspin")) is none
}
