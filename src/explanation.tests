import ./helpers { sample_glossary }
import ./to_python

// Explains a report that has these steps and this message, or says why not.
fn explained(source: Str, steps: Str, message: Str = "OSError") -> Text {
  words = sample_glossary()
  done = to_python.convert(source, words).conversion
  report = "Traceback (most recent call last):\n{steps}{message}\n"
  shown = of(done, words, "out/p.py", done.converted, report) catch mismatch {
    return mismatch.name
  }

  // Each remark's last two lines are the student's line and the caret.
  lines = remarks.lines_of(source)
  shown.map(remark => "{remark.show("", lines).cut_last('\n').0.cut_last('\n').0[1..]}").join("\n")
}

// A step of the student's. Each of `marks` is under the same column of the quote.
fn step(number: Int, quote: Str, marks: Str = "") -> Text {
  under = if marks.is_empty() { "" } else { "    {marks}\n" }
  "  File \"p.py\", line {number}, in f\n    {quote}\n{under}"
}

test "the caret goes where the marks begin, or else after the indent" {
  source = "kîspin x:\n\t\u{c} ᒪᓯᓇᐦᐊ(namôya kîkway, x[0])  "
  quote = "print(None, x[0]){each("", "  ")}"
  expect explained(source, step(2, quote, "            ~^^^")) == "2:25: error: OSError"
  expect explained(source, step(2, quote)) == "2:4: error: OSError"
}

test "Python counts an accent or a tab as one column, and an emoji as two" {
  (text, columns, letters) = each(
    ("ᐊᐊ", 2, 2),
    ("a\u{302}", 2, 1),
    ("\t", 1, 1),
    ("🐻", 2, 1),
    ("👍🏽", 4, 1),
    ("👨\u{200d}👧", 5, 1),
    ("🇨🇦", 2, 1),
    ("❤\u{fe0f}", 2, 1),
  )
  marked = step(1, "print('{text}',1/0)", " ".repeat(9 + columns) + "~^~")
  expect explained("masinaha('{text}',1/0)", marked) == "1:{13 + letters}: error: OSError"
}

test "the marks that Python misplaces after a byte-order mark, or in a method's name, are mended" {
  mark = "\u{feff}"
  expect explained("{mark}masinaha(1, x)", step(1, "{mark}print(1, x)", "       ^"))
    == "1:13: error: OSError"
  expect explained("{mark}masinaha(1, x)", step(1, "print(1, x)", "         ^"))
    == "1:13: error: OSError"
  expect explained("{mark}ᐊ(x)", step(1, "{mark}ᐊ(x)", "  ^")) == "1:3: error: OSError"
  expect explained("(x\n .ᐊᐊᐊ())", step(2, ".ᐊᐊᐊ())", "   ^")) == "2:3: error: OSError"
}

test "marks can't lead off their line" (column: u8) {
  marked = step(2, "print('ᐊ🐻')", " ".repeat(Int(column) % 16) + "^")
  expect explained("x\nmasinaha('ᐊ🐻')\ny", marked).starts_with("2:")
}

test "a call is left out only if the student's next step is at the same place" {
  (first, second) = (step(1, "f(f())"), step(1, "f(f())", "  ^^^"))
  other = "  File \"{each("xp.py", "p.py/a.py", "P.py")}\", line 9, in g\n    g()\n"
  expect explained("f(f())", first + other + first + second + first + first + other)
    == "1:1: note: called from here\n1:3: note: called from here\n1:1: error: OSError"
}

test "every step of the student's has to quote its own line" {
  good = step(1, "print(1)")
  bad = each(
    step(1, "print(2)"),
    step(1, "masinaha(1)"),
    step(1, "print(1"),
    step(2, "print(1)"),
    step(4, "print(1)"),
    step(0, "print(1)"),
    step(Int.min_value(), "print(1)"),
    "  File \"p.py\", line 3, in f\n",
  )
  expect explained("masinaha(1)\nx\n", each(bad + good, good + bad)) == "other_run"
}

test "a traceback needs a step of the student's" {
  expect explained("x", "  File \"q.py\", line 1, in f\n    x\n") == "no_traceback"
}

// The message for an error in the part of a program that's between « and », which is one line's.
fn message_at(program: Str, message: Str, later_steps: Str = "") -> Text {
  source = program.replace("«", "").replace("»", "")
  done = to_python.convert(source, sample_glossary()).conversion
  from = program.find_bytes("«") else panic("nothing is marked")
  to = (program.find_bytes("»") else panic("nothing is marked")) - "«".size
  [start, end] = done.converted_offsets([from, to]) else panic("two were asked for")

  line = remarks.line_at(start, remarks.lines_of(done.converted))
  marks = " ".repeat(done.converted[line.start..start].trim_start().char_count())
    + "^".repeat(done.converted[start..end].char_count())
  marked = step(source[..from].count("\n") + 1, line.text.trim(), marks)
  explained(source, marked + later_steps, message).cut_text(" error: ").1 else panic("no error")
}

const no_len = "TypeError: object of type 'int' has no len()"

test "a name is written as the first word in the marked part that became it, or was it" {
  (first, second) = each(("akihta", "ᐊᑭᐦᑕ"), ("ᐊᑭᐦᑕ", "len"), ("len", "akihta"))
  expect message_at("{second}(a) + «f('len', {first}(b), {second}(c))»", no_len)
    == no_len.replace("len", first)
}

test "a name that isn't marked is put back only if the program writes it in one way" {
  expect message_at("«f()»; akihta(a), akihta(b), 'len'  # len", no_len).ends_with(" akihta()")
  expect message_at("«f()»; akihta(a), {each("ᐊᑭᐦᑕ", "len")}(b), akihta(c)", no_len) == no_len
  expect message_at("«f()»", no_len) == no_len
}

test "a renamed name is put back, and so is a phrase, and accents as they were typed" {
  message = "TypeError: f() missing 'len_1', 'len', 'None' and 'â'"
  source = "def f(len, a\u{302}=namôya kîkway): akihta(len, â, namôya  kîkway)\n«f()»"
  expect message_at(source, message)
    == "TypeError: f() missing 'len', 'akihta', 'namôya kîkway' and 'a\u{302}'"
}

test "a word that stayed in Cree is shown with the marks that were typed, and not Python's" {
  expect message_at("êkwa = 1; del êkwa; «ēkwa»", "NameError: name 'êkwa' is not defined")
    == "NameError: name 'ēkwa' is not defined"
}

test "a word's two marks are one way to write it" {
  expect message_at("«f()»; tāpwē, tâpwê", "TypeError: 'True'") == "TypeError: 'tāpwē'"
}

test "only a whole name in single quotes, or before brackets, is put back" {
  message = "TypeError: can't len 'a.len' 'len a' \"len\" xlen() len(a) len.len() ᐊlen() 'len''len'"
  expect message_at("«akihta(a)»", message)
    == message.replace(".len()", ".akihta()").replace("'len'", "'akihta'")
}

test "a name that's marked between an f-string's braces is as it's written there" {
  expect message_at("akihta(f'\{«len(3)»}')", no_len) == no_len
  expect message_at("akihta(f'\{«f(3)»} len')", no_len).ends_with(" akihta()")
}

test "names are put back in four kinds of message, and only on the first line" {
  kind = each("NameError", "UnboundLocalError", "AttributeError", "TypeError")
  expect message_at("«akihta(a)»", "{kind}: 'len'") == "{kind}: 'akihta'"
  other = each("KeyError", "x{kind}", "a.{kind}", "{kind}x", "OSError: {kind}", "{kind}\n{kind}")
  expect message_at("«akihta(a)»", "{other}: 'len'") == "{other}: 'len'"
}

test "the message of a raise is unchanged, though not that of an error in its argument" {
  source = each("«raise T(akihta(a))»", "if a: «raise akihta»", "«if akihta: raise T»")
  expect message_at(source, no_len) == no_len
  expect message_at("raise T(«akihta(a)»)", no_len).ends_with(" akihta()")
  expect message_at("raise = 1; «1 + raise + akihta(a)»", no_len).ends_with(" akihta()")
}

test "a name that was looked up by a string isn't translated" {
  (code, message) = each(
    ("getattr(a, 'len')", "AttributeError: 'A' object has no attribute 'len'"),
    ("setattr(akihta, input(), 1)", "AttributeError: 'A' object has no attribute 'len'"),
    ("'\{0.len}'.format(a)", "AttributeError: module 'a' has no attribute 'len'"),
    ("eval(a)", "NameError: name 'len' is not defined"),
    ("f(**a)", "TypeError: f() got an unexpected keyword argument 'len'"),
    ("f(akihta, **a)", "TypeError: f() got multiple values for argument 'len'"),
    ("f(**a)", "TypeError: 'len' is an invalid keyword argument for f()"),
  )
  expect message_at("akihta(a); «{code}»", message) == message
}

test "a name in the code is still put back, beside a lookup by a string" {
  (code, message) = each(
    ("getattr(a, 'b').akihta", "AttributeError: 'A' object has no attribute 'len'"),
    ("getattr(a, 'b')", "AttributeError: 'len' object has no attribute 'b'"),
    ("f(akihta=1, **a)", "TypeError: f() got an unexpected keyword argument 'len'"),
    ("f(a ** 2)", "TypeError: f() got an unexpected keyword argument 'len'"),
    ("f('len', **a)", "TypeError: f() missing 1 required keyword-only argument: 'len'"),
  )
  expect message_at("akihta(a); «{code}»", message) == message.replace("len", "akihta")
}

test "a neighboring file's own message isn't translated, nor are strings that a library quotes" {
  message = "TypeError: print() got 'len'"
  (file, quote, expected) = each(
    ("helper.py", "raise TypeError(a)", message),
    ("helper.py", "a('raise')", "TypeError: masinaha() got 'akihta'"),
    ("lib/a.py", "raise TypeError(a)", "TypeError: masinaha() got 'len'"),
  )
  later = "  File \"{file}\", line 9, in g\n    {quote}\n"
  expect message_at("masinaha(«f('len')», akihta(a))", message, later) == expected
}

test "a missing name that's near an entry gets a hint, in place of Python's" {
  (code, message) = each(
    ("«masinah»(1)", "NameError: name 'masinah' is not defined"),
    ("f'\{«Masinaha»}'", "NameError: name 'Masinaha' is not defined"),
    ("«a.masinahâ»()", "AttributeError: 'kispin' object has no attribute 'masinahâ'"),
  )
  expect message_at(code, message + each("", ". Did you mean: 'len'?"))
    == "{message}. Did you mean: 'masinaha'?"
}

test "a hint follows the names that were put back, and comes before the message's other lines" {
  expect message_at("«akihta.pe»", "AttributeError: module 'len' has no attribute 'pe'\nx")
    == "AttributeError: module 'akihta' has no attribute 'pe'. Did you mean: 'pê-kîwê'?\nx"
}

test "a translated name gets no hint, even if Python's word is near an entry" {
  expect message_at("«xcount»", "NameError: name 'count' is not defined")
    == "NameError: name 'xcount' is not defined"
}

test "with no hint, Python's own suggestion is put back" {
  expect message_at("akihta(«ln»)", "NameError: name 'ln' is not defined. Did you mean: 'len'?")
    == "NameError: name 'ln' is not defined. Did you mean: 'akihta'?"
}

test "no other message gets a hint" {
  (code, message) = each(
    ("«tapwe»", "UnboundLocalError: cannot access local variable 'tapwe' where it is not"),
    ("«f(tapwe=1)»", "TypeError: f() got an unexpected keyword argument 'tapwe'"),
    ("«a.tapwe» = 1", "AttributeError: property 'tapwe' of 'A' object has no setter"),
    ("«raise NameError(a)»", "NameError: name 'tapwe' is not defined"),
  )
  expect message_at(code, message) == message
}
