// Puts the student's own words back in the message that ended a run.
import ./glossary
import ./terms { Term }

// What's known of where an error happened.
pub data Scene { program: [Term], marked: [Term] }

// Other kinds quote data, as `KeyError: 'len'` does.
const kinds_with_names: List<Text> = [
  "NameError", "UnboundLocalError", "AttributeError", "TypeError",
]

pub fn reword(message: Str, scene: Scene) -> Text {
  if not kinds_with_names.has(message.cut(':').0) or scene.is_raise() { return message }

  (first, only) = (first_spellings(scene.marked), only_spellings(scene.program))
  replace_names(message, name => first.get(name) else only.get(name) else name)
}

// Where Python gives no marks, the line may have more before its `raise`.
fn Scene.is_raise(self) -> Bool { @marked.any(term => term.python == "raise") }

// For each of Python's words, the first way that it's written.
fn first_spellings(all: [Term]) -> Map<Text, Text> {
  var spellings = Map<Text, Text>()
  for term in all {
    if term.kind == :word and not spellings.has(term.python) {
      spellings[term.python] = term.written
    }
  }

  spellings
}

// The same, for those that are written in just one way.
fn only_spellings(all: [Term]) -> Map<Text, Text> {
  var spellings = first_spellings(all)
  for term in all {
    if spellings.get(term.python) is some(first)
        and first != term.written
        and glossary.key_of(first) != glossary.key_of(term.written) {
      _ = spellings.swap_remove(term.python)
    }
  }

  spellings
}

// Replaces each name that's in single quotes, or just before `()`.
fn replace_names(message: Str, spelling_of: fn(Str) -> Text) -> Text {
  var reworded = "", at = 0
  while at < message.size {
    end = at + (message[at..].find_in(separators) else message.size - at)
    (before, word, after) = (message[..at], message[at..end], message[end..])
    is_name = (before.ends_with("'") and after.starts_with("'")) or after.starts_with("()")
    reworded.add(if is_name { spelling_of(word) } else { word })
    at = message.skip(end, separators)
    reworded.add(message[end..at])
  }

  reworded
}

const separators = ascii_set_where(c => c is not 'a'..='z' | 'A'..='Z' | '0'..='9' | '_')
