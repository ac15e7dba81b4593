import ./glossary_file
import ./helpers { headlines, sample_glossary }
import ./saved_map

// The Cree, or else why it was refused.
fn cree_of(source: Str, script: Script? = none) -> Text {
  outcome = convert(source, sample_glossary(), script) catch refusal {
    return headlines(source, refusal.remarks)
  }

  outcome.conversion.converted
}

test "either script can be written" {
  source = "if x: pass\nelif not None: print(x)"
  expect cree_of(source) == "kîspin x: pass\nmâka kîspin namôya namôya kîkway: masinaha(x)"
  expect cree_of(source, :syllabics) == "ᑮᐢᐱᐣ x: pass\nᒫᑲ ᑮᐢᐱᐣ ᓇᒨᔭ ᓇᒨᔭ ᑮᑿᕀ: ᒪᓯᓇᐦᐊ(x)"
}

test "no word is invented, or respelled in the other script" {
  expect cree_of("while False: x.count()", :syllabics) == "while False: x.xcount()"
}

test "strings and comments are left alone" {
  expect cree_of("print('if', f'\{len(x)}')  # print") == "masinaha('if', f'\{len(x)}')  # print"
}

test "a student's name that's in the glossary gets a number" {
  source = "def f(kotak): return kotak if kotak_1 else f(kotak=1)"
  expect cree_of(source) == "def f(kotak_2): pê-kîwê kotak_2 kîspin kotak_1 kotak f(kotak_2=1)"
  expect headlines(source, convert(source, sample_glossary(), none).notes)
    == "1:7: note: your name `kotak` is written as `kotak_2`, since it's in the glossary"
}

test "students' names don't run together into a phrase" {
  expect cree_of("kîkway = 1\nx = not kîkway") == "kîkway_1 = 1\nx = namôya kîkway_1"
  expect cree_of("pê = kîwê = 1\npê-kîwê") == "pê_1 = kîwê_1 = 1\npê_1-kîwê_1"
}

test "a name is in the glossary with either mark, and Python's two names stay two" {
  expect cree_of("tāpwē, tâpwê = nīso, nîso = 1, True")
    == "tāpwē_1, tâpwê_1 = nīso, nîso = 1, tâpwê"
  expect cree_of("kīkway = 1\nx = not kīkway") == "kīkway_1 = 1\nx = namôya kīkway_1"
  expect cree_of("import tāpwē")
    .starts_with("1:8: error: `tāpwē` is the glossary's word for `True`")
}

test "a new name isn't an entry with the other mark" {
  words = glossary_file.read("xâ = if\n{each("xâ_1", "xā_1")} = len")
  name = each("xâ", "xā")
  expect convert("{name} = 1", words, none).conversion.converted == "{name}_2 = 1"
}

test "a name that can't be renamed is refused" {
  start = "error: `kotak` is the glossary's word for `else`, and can't be renamed, since"
  expect cree_of(each("import kotak", "module.kotak", "x = fn(kotak=1)"))
    == "1:8: {start} it comes from outside the program"
  expect cree_of("kotak = 1\nprint(f'\{kotak}')")
    == "2:7: {start} it's in this string, and strings are never changed"
}

test "part of a phrase may stay, unless it would be misread" {
  expect cree_of("kîkway = 1\nprint(f'\{kîkway}')") == "kîkway = 1\nmasinaha(f'\{kîkway}')"
  expect cree_of("print(not kîkway)").starts_with("1:7: error: in Cree, this would be read as")
  expect cree_of("kîkway = None\nf'\{kîkway}'").starts_with("1:10: error: in Cree, `namôya kîkway`")
}

test "a variable that an f-string calls is refused, if in Cree that would be Python's function" {
  expect cree_of("def f(len): f'\{len(x)}'")
    .starts_with("1:7: error: in Cree, this would be read as")
  expect cree_of("def f(len): f'\{len}'\nf'\{len(x)}'") == "def f(akihta): f'\{len}'\nf'\{len(x)}'"
}

test "a label that a field of its string names stays as written" {
  expect cree_of("'\{count}'.format(count=count, len=1)")
    == "'\{count}'.format(count=xcount, akihta=1)"
}

test "a Python program's own errors are reported" {
  expect cree_of("if x\n  pass") == "1:5: error: expected ':'"
}

test "a word can't become a string's prefix" {
  expect convert("x = not'a'", glossary_file.read("b = not"), none) fails Refusal { .. }
}

fn split_at_bars(text: Str) -> List<Text> { text.split('|').map(part => "{part}") }

// Each `A` and `B` is filled by a name that's likely to clash.
const statements = split_at_bars(
  "A = B|A = not B|A = A-B|print(A, 'B')  # A|if A: B\relse: A|def A(B): return B|"
    + "A.B = f'\{A}'|import A|A(B=len(A))|class A: B = None|for A in B: break|A B|(A"
)

const risky_names = split_at_bars(
  "x|len|akihta|kotak|kîkway|ki\u{302}kway|" + "pê|kîwê|ᑖᐻ|class|kotak_1|namôya kîkway"
)

test "any program is refused at a place in it, or keeps its lines and is restored by its map" (
  picks: List<(u8, u8, u8)>,
  is_to_cree: Bool,
) {
  lines = picks.first_items(4).map(((statement, a, b)) => {
    statements[Int(statement) % statements.size]
      .replace("A", risky_names[Int(a) % risky_names.size])
      .replace("B", risky_names[Int(b) % risky_names.size])
  })

  source = lines.join("\r\n")
  words = sample_glossary()
  outcome = (if is_to_cree {
    convert(source, words, none)
  } else {
    to_python.convert(source, words)
  }) catch refusal {
    expect refusal.remarks.all(remark => 0 <= remark.offset <= source.size)
    return
  }

  converted = outcome.conversion.converted
  expect converted.count("\r") == source.count("\r")
  expect saved_map.restore(converted, saved_map.encode(outcome.conversion)) == source.bytes
}
