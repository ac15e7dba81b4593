import ./conversion { Replacement }

fn sample() -> Conversion {
  Conversion.of("x = ᑖᐻ\r\n", [Replacement { start: 4, end: 10, text: "True" }])
}

test "a map restores the original" {
  expect encode(sample()).ends_with(`"changes":[{"skip":4,"was":"ᑖᐻ","now":"True"}]}`)
  expect restore("x = True\r\n", encode(sample())) == "x = ᑖᐻ\r\n".bytes
}

test "an edited text is refused" {
  expect restore(each("y = True\r\n", "x = True\n", ""), encode(sample())) fails :other_text
}

test "a damaged map is refused, or still gives the original" (position: u16, new_byte: u8?) {
  var map = encode(sample()).into_bytes()
  index = Int(position) % map.size
  if new_byte is some(byte) { map[index] = byte } else { map.truncate(index) }
  original = restore(sample().converted, map.utf8_lossy()) catch _ { return }
  expect original == sample().original.bytes
}

test "a map whose words or places were changed is refused" {
  (was, now) = each(("ᑖᐻ", "ᐊ"), (":4,", ":-4,"), (":4,", ":72057594037927936,"))
  expect restore("x = True\r\n", encode(sample()).replace(was, now)) fails :damaged
}
