const sample: List<Change> = [
  Change { skip: 0, was: "kîspin", now: "if" },
  Change { skip: 4, was: "ᒪᓯᓇᐦᐊ", now: "print" },
]

test "changes replace their words, and keep the rest" {
  expect apply("kîspin x: ᒪᓯᓇᐦᐊ(x)", sample) == copy "if x: print(x)".bytes
  expect apply("if x: print(x)", undoing(sample)) == copy "kîspin x: ᒪᓯᓇᐦᐊ(x)".bytes
}

test "changes don't apply to another text" {
  expect apply("kîspin xy: ᒪᓯᓇᐦᐊ(x)", sample) is none
  expect apply("kîspin", sample) is none
}

test "offsets in the output lead back to the original" {
  offsets = [0, 1, 2, 3, 6, 10, 11, 14].map(offset => original_offset(sample, offset))
  expect offsets == [0, 0, 7, 8, 11, 11, 26, 29]
}
