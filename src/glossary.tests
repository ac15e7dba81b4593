test "the two marks are alike on an a, e, i or o, and on no other letter" {
  for letter in "abcdefghijklmnopqrstuvwxyzABCDEFGHIJKLMNOPQRSTUVWXYZæøаᐊ_1".chars {
    are_alike = key_of(unicode.nfc("a{letter}\u{304}")) == key_of("a{letter}\u{302}")
    expect are_alike == "aeioAEIO".contains("{letter}")
  }
}

test "no other accent is like either mark, and each may stand beside them" {
  vowel = each("a", "e", "i", "o", "A", "E", "I", "O")
  for code in 0x300..0x370 {
    accent = Char.of(u32(code)) else panic("these are all characters")
    expect (key_of("{vowel}{accent}") == key_of("{vowel}\u{302}")) == (code is 0x302 | 0x304)
    expect key_of(unicode.nfc("{vowel}{accent}\u{304}")) == key_of("{vowel}{accent}\u{302}")
    expect key_of(unicode.nfc("{vowel}\u{304}{accent}")) == key_of("{vowel}\u{302}{accent}")
    expect key_of("{vowel}\u{304}{accent}") != key_of("{vowel}\u{302}")
  }
}

expect typed_words("pē-ki\u{304}wê \t mâka") == ["pē", "kīwê", "mâka"]
