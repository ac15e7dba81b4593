// Puts the student's own words back in the message that ended a run.
import ./glossary { Glossary }
import ./hints
import ./terms { Term }

// Whose `raise` it was, if the last step is one and isn't in the student's program.
pub type Raiser = neighbor | library

// What's known of where an error happened.
pub data Scene { program: [Term], marked: [Term], raiser: Raiser? }

// Other kinds quote data, as `KeyError: 'len'` does.
const kinds_with_names: List<Text> = [
  "NameError", "UnboundLocalError", "AttributeError", "TypeError",
]

pub fn reword(message: Str, scene: Scene, words: Glossary) -> Text {
  // **The student's own message is kept,** and so is one of a kind that quotes data.
  claim if any term in scene.marked { term.python == "raise" } { result == message }
  claim if every kind in kinds_with_names { not message.starts_with(kind) } { result == message }

  // **No word is invented.** Names are put back, and any hint is the glossary's own spelling.
  claim result == message
    or (any replace_names(_, _) returned reworded {
      result == reworded or any _, entry in words.by_key {
        result == "{reworded}. Did you mean: '{entry.spelling}'?"
      }
    })

  if not kinds_with_names.has(message.cut(':').0) or scene.is_raise() { return message }

  spellings = scene.spellings_for(message)
  if missing_name(message) is some(name)
      and hints.nearest(spellings.get(name) else name, words, _ => true) is some(entry) {
    without_pythons = replace_names(message.cut_text(suggestion).0, spellings)
    return "{without_pythons}{suggestion}'{entry.spelling}'?"
  }

  replace_names(message, spellings)
}

const suggestion = ". Did you mean: "

// How to write each name that's put back.
fn Scene.spellings_for(self, message: Str) -> Map<Text, Text> {
  var spellings = only_spellings(@program)
  for name, written in first_spellings(@marked) { spellings[name] = written }
  for name in @possible_data(message) { _ = spellings.swap_remove(name) }
  spellings
}

fn Scene.is_raise(self) -> Bool { @raiser == Raiser.neighbor or has_raise(@marked) }

// Where Python gives no marks, the line may have more before its `raise`.
pub fn has_raise(code: [Term]) -> Bool { code.any(term => term.python == "raise") }

// What the message may quote from the student's strings, and not from their code.
fn Scene.possible_data(self, message: Str) -> Set<Text> {
  var data = Set<Text>()
  if (missing_name(message) else refused_label(message)) is some(name)
      and has_lookup_by_string(@marked)
      and not asks_for(@marked, name) {
    data.add(name)
  }

  if @raiser == Raiser.library {
    strings = @program.filter(term => term.kind == :string)
    data.extend(strings.map(string => "{string.written.trim_chars(quotes)}"))
  }

  data
}

const quotes = ascii_set("'\"")

// The variable or the member that Python couldn't find.
fn missing_name(message: Str) -> Str? {
  match message.cut(':').0 {
    "NameError" => first_quoted(message)
    "AttributeError" => first_quoted(try message.cut_text(" has no attribute ").1)
    else => none
  }
}

// The label that a call shouldn't have had.
fn refused_label(message: Str) -> Str? {
  is_about_label = message.contains(" keyword argument") or message.contains(" multiple values ")
  if is_about_label { first_quoted(message) } else { none }
}

fn first_quoted(text: Str) -> Str? { text.split('\'').get(1) }

const lookups_by_string: List<Text> = [
  "getattr", "setattr", "delattr", "attrgetter", "methodcaller", "eval", "exec", "format",
  "format_map",
]

// That includes `f(**keys)`.
fn has_lookup_by_string(code: [Term]) -> Bool {
  code.any(term => lookups_by_string.has(term.python))
    or any i in 1..code.size { code[i].python == "**" and code[i - 1].python is "(" | "," }
}

// Whether the code has the name after a dot, as a label, or all by itself.
fn asks_for(code: [Term], name: Str) -> Bool {
  any i, term in code {
    term.python == name
      and (code.size == 1 or code.get(i - 1)?.python == "." or code.get(i + 1)?.python == "=")
  }
}

// For each of Python's words, the first way that it's written.
fn first_spellings(all: [Term]) -> Map<Text, Text> {
  var spellings = Map<Text, Text>()
  for term in all {
    if term.kind == :word and not spellings.has(term.python) {
      spellings[term.python] = term.written
    }
  }

  spellings
}

// The same, for those that are written in just one way.
fn only_spellings(all: [Term]) -> Map<Text, Text> {
  var spellings = first_spellings(all)
  for term in all {
    if spellings.get(term.python) is some(first)
        and first != term.written
        and glossary.key_of(first) != glossary.key_of(term.written) {
      _ = spellings.swap_remove(term.python)
    }
  }

  spellings
}

// Replaces each name that's in single quotes, or just before `()`.
fn replace_names(message: Str, spellings: Map<Text, Text>) -> Text {
  var reworded = "", at = 0
  while at < message.size {
    end = at + (message[at..].find_in(separators) else message.size - at)
    (before, word, after) = (message[..at], message[at..end], message[end..])
    is_name = (before.ends_with("'") and after.starts_with("'")) or after.starts_with("()")
    reworded.add(if is_name { spellings.get(word) else word } else { word })
    at = message.skip(end, separators)
    reworded.add(message[end..at])
  }

  reworded
}

const separators = ascii_set_where(c => c is not 'a'..='z' | 'A'..='Z' | '0'..='9' | '_')
