import ./glossary { Glossary }
import ./glossary_file
import ./remarks { Remark }
import ./to_python

pub const sample_text: Str = embed "../examples/glossary.txt"

// The sample glossary, and some made-up words for what it lacks.
pub const sample_words = sample_text + "xfor = for\nxin = in\nxcount = count\nxmatch = match\n"

pub fn sample_glossary() -> Glossary { glossary_file.read(sample_words) }

// A glossary of names, with no keywords. Its words only stand in for a community's.
pub const name_words = """
  pimohtê = forward
  niya = self
  mihcêt = max
  akihtâson = count
  masinaha = print
  mâmawi = sum
  wîhowin = name
  ᐑᐦᐅᐏᐣ = name
  itasinâsowin = color
  itwêwin = str
  iskwâyâc = end
  """

// The Python, or else why it was refused.
pub fn python_of(glossary_text: Str, source: Str) -> Text { answer_to(glossary_text, source).0 }

// The Python and then its notes, or else why it was refused.
pub fn python_and_notes(glossary_text: Str, source: Str) -> Text {
  (answer, notes) = answer_to(glossary_text, source)
  answer + notes
}

fn answer_to(glossary_text: Str, source: Str) -> (Text, Text) {
  words = glossary_file.read(glossary_text)
  outcome = to_python.convert(source, words) catch refusal {
    return (headlines(source, refusal.remarks), "")
  }

  (outcome.conversion.converted, headlines(source, outcome.notes))
}

// The first line of each remark, which has its place and its message.
pub fn headlines(source: Str, list: [Remark]) -> Text {
  lines = remarks.lines_of(source)
  list.map(remark => "{remark.show("", lines).cut('\n').0[1..]}").join("\n")
}

pub fn own_note(place: Str, word: Str, python: Str) -> Text {
  "{place}: note: `{word}` is read as your own name here, and not as `{python}`"
}

pub fn stranded(place: Str, word: Str) -> Text {
  "{place}: error: `{word}` would have nothing to refer to, since the value that it means has to be "
    + "spelled differently. Spell them alike, or choose another name"
}
