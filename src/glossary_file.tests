import ./reading

// Each problem's line number and message.
fn problems(text: Str) -> List<Text> {
  _ = read(text) catch refusal {
    return refusal.remarks.map(each => "{text[..each.offset].count("\n") + 1}: {each.message}")
  }

  []
}

test "a glossary has words, phrases, comments and both scripts" {
  words = read("\u{feff}# Ours\r\nkîspin = if  # note\n\nᑮᐢᐱᐣ=if\n mâka \t kîspin = elif")
  expect words.by_key.keys() == ["kîspin", "ᑮᐢᐱᐣ", "mâka kîspin"]
  expect words.entry_for("if", none)?.spelling == "kîspin"
  expect words.entry_for("if", :syllabics)?.spelling == "ᑮᐢᐱᐣ"
  expect words.entry_for("elif", :syllabics)?.spelling == "mâka \t kîspin"
  expect words.entry_for("else", none) is none
}

test "one word can't have two meanings, however its accents were typed" {
  expect problems("kîspin = if\nki\u{302}spin = while")
    == ["2: `ki\u{302}spin` already stands for `if`, on line 1"]
  expect problems("kîspin = if\nki\u{302}spin = if") == []
}

test "lines that differ only in their marks are one entry, which is spelled as the first" {
  expect problems("kîspin = if\nkīspin = while")
    == ["2: `kīspin` already stands for `if`, on line 1"]
  expect read("kīspin = if\nkîspin = if").by_key.values().map(entry => entry.spelling) == ["kīspin"]
}

test "the other mark doesn't hide an ambiguity" {
  cree = each("nîso", "nīso")
  expect problems("{each("", "xā ", "xā-")}{cree} = if\nbb = {each("nîso", "nīso")}")
    == ["1: `{cree}` is also a Python word"]
  expect problems("namôya = not\ntāpwē = True\nnamōya tâpwê = False") == [
    "3: `namōya tâpwê` could also be read as `namôya` (`not`, line 1) and then `tāpwē` (`True`, line 2)",
  ]
}

test "a Python word has one word in each script" {
  expect problems("aa = if\nᐊ = if\nbb = if\nᐃ = if") == [
    "3: `if` already has the word `aa`, on line 1",
    "4: `if` already has the word `ᐊ`, on line 2",
  ]
}

test "a Cree word can't also be a Python word" {
  word = each("in", "match", "min", "forward")
  expect problems("{each("", "aa ", "aa-")}{word} = if\nbb = forward")
    == ["1: `{word}` is also a Python word"]
}

test "every malformed line is reported" {
  expect problems("aa\n= if\naa =\naa = not in\nt'a = if\naa- = if\nᐊ᙮ = if\n2a = if") == [
    "1: expected a Cree word or phrase, then =, then a Python word",
    "2: expected a Cree word or phrase before =",
    "3: expected one Python keyword or name after =",
    "4: expected one Python keyword or name after =",
    "5: Python can't have an apostrophe in a word, but allows ʼ (U+02BC)",
    "6: a hyphen has to join two words",
    "7: Python can't read `ᐊ᙮` as one word",
    "8: Python can't read `2a` as one word",
  ]
  expect problems("tʼa = if") == []
}

test "a phrase that's also two entries side by side is refused" {
  expect problems("namôya = not\ntâpwê = True\nnamôya tâpwê = False") == [
    "3: `namôya tâpwê` could also be read as `namôya` (`not`, line 1) and then `tâpwê` (`True`, line 2)",
  ]
}

test "a phrase that overlaps the next phrase, or is three entries, is refused" {
  expect problems("aa = not\naa bb = False\nbb cc = None").size == 1
  expect problems("aa = is\nbb = not\ncc = None\naa bb cc = pass").size == 1
}

test "a hyphenated word that's also a subtraction is refused" {
  expect problems("aa = abs\nbb = len\naa-bb = print").size == 1
  expect problems("aa = abs\nbb = while\naa-bb = print") == []
}

test "a phrase may be made of entries that Python never puts side by side" {
  expect problems("aa = else\nbb = if\naa bb = elif") == []
  expect problems("aa = not\naa bb = None\ncc bb = pass") == []
}

const small_spellings: List<Text> = [
  "aa", "bb", "cc", "aa bb", "bb cc", "aa-bb", "aa bb cc", "cc-aa bb",
]

const small_meanings: List<Text> = ["not", "True", "is", "else", "if", "abs", "pass", "None"]

// Some entries written one after another, and the Python that they stand for.
data Run { cree: Text, python: Text, last: Text }

fn longer_runs(runs: [Run], entries: [Entry]) -> List<Run> {
  var longer = List<Run>()
  for run in runs {
    for entry in entries {
      (spelling, last) = (entry.spelling, entry.python)
      if grammar.can_follow(run.last, last) {
        longer.push(Run { cree: "{run.cree} {spelling}", python: "{run.python} {last}", last })
      }

      if grammar.can_follow_minus(run.last, last) {
        longer.push(Run { cree: "{run.cree}-{spelling}", python: "{run.python} - {last}", last })
      }
    }
  }

  longer
}

test "in a glossary that's accepted, entries side by side are read as those entries" (
  picks: [u8; 5],
  shift: u8,
) {
  lines = List.filled_by(picks.size, index => {
    meaning = small_meanings[(index + shift) % small_meanings.size]
    "{small_spellings[Int(picks[index]) % small_spellings.size]} = {meaning}"
  })

  // Each line is kept if the glossary is still accepted with it.
  var text = ""
  for line in lines {
    if problems("{text}{line}\n").is_empty() { text.add("{line}\n") }
  }

  words = read(text)

  entries = words.by_key.values()
  singles =
    entries.map(entry => Run { cree: entry.spelling, python: entry.python, last: entry.python })
  pairs = longer_runs(singles, entries)
  runs = singles + pairs + longer_runs(pairs, entries)
  source = runs.map(run => run.cree).join(" ; ")
  items = reading.items_of(source, Python.tokens(source).items, words)
  expect items.filter(item => item.kind != :line_end).map(item => item.python()).join(" ")
    == runs.map(run => run.python).join(" ; ")
}
