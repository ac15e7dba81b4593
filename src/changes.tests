const sample: List<Change> = [
  Change { skip: 0, was: "kîspin", now: "if" },
  Change { skip: 4, was: "ᒪᓯᓇᐦᐊ", now: "print" },
]

test "changes replace their words, and keep the rest" {
  expect apply("kîspin x: ᒪᓯᓇᐦᐊ(x)", sample) == copy "if x: print(x)".bytes
  expect apply("if x: print(x)", undoing(sample)) == copy "kîspin x: ᒪᓯᓇᐦᐊ(x)".bytes
}

test "changes don't apply to another text" {
  expect apply("kîspin xy: ᒪᓯᓇᐦᐊ(x)", sample) is none
  expect apply("kîspin", sample) is none
}
