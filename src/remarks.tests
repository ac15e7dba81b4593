fn shown(text: Str, offset: Int) -> Text { error(offset, "oops").show("a", lines_of(text)) }

test "a column counts letters, and not bytes or accents" {
  expect shown("ᐊᐃ = ?", 9) == "a:1:6: error: oops\n  ᐊᐃ = ?\n       ^"
  expect shown("a\u{302}b ?", 5) == "a:1:4: error: oops\n  a\u{302}b ?\n     ^"
}

test "the caret keeps the line's tabs" {
  expect shown("\tx ?", 3) == "a:1:4: error: oops\n  \tx ?\n  \t  ^"
}

test "each of Python's line ends is one line end" {
  end = each("\n", "\r\n", "\r")
  expect shown("x{end}{end}y?{end}z", 2 + 2 * end.size) == "a:3:2: error: oops\n  y?\n   ^"
}

test "a byte-order mark takes no column" {
  expect shown("\u{feff}?", each(0, 3)) == "a:1:1: error: oops\n  ?\n  ^"
}

test "any offset in any text can be shown" (text: Text, offset: u8) {
  expect shown(text, offset).ends_with("^")
}
