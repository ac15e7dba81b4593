// Turns a student's program into ordinary Python.
import ./conversion { Conversion, Replacement }
import ./glossary { Glossary }
import ./python { Python }
import ./reading
import ./remarks { Refusal }

pub fn convert(source: Str, words: Glossary) -> Conversion {
  claim if succeeds { result.original == source }

  tokens = Python.tokens(source)
  items = reading.items_of(source, tokens.items, words)
  replacements = items.filter_map(item => {
    Replacement { start: item.start, end: item.end, text: try item.meaning }
  })

  python = Conversion.of(source, replacements)
  if python.syntax_error() is some(error) { fail Refusal { remarks: [error] } }
  python.check_literals(tokens)
  python
}
