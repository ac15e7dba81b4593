// A converted program's tokens, each beside what the student wrote for it.
import unicode
import ./conversion { Conversion }
import ./glossary { Glossary }
import ./python { Kind, Python }
import ./reading

pub data Term {
  kind: Kind,
  start: Int,  // in the converted text
  end: Int,
  python: Text,  // in NFKC, as Python's messages have a name
  written: Text,
}

pub fn terms_of(done: Conversion, words: Glossary) -> List<Term> {
  items = reading.items_of(done.original, Python.tokens(done.original).items, words)
  starts = done.converted_offsets(items.map(item => item.start))
  ends = done.converted_offsets(items.map(item => item.end))
  List.filled_by(items.size, index => {
    (item, start, end) = (items[index], starts[index], ends[index])
    python = unicode.nfkc(done.converted[start..end])
    Term { kind: item.kind, start, end, python, written: item.text }
  })
}

// The terms of some Python that wasn't converted.
pub fn plain_terms_of(code: Str) -> List<Term> { terms_of(Conversion.of(code, []), Glossary()) }

// The terms that are wholly or partly in that range of the converted text.
pub fn within(terms: [Term], start: Int, end: Int) -> [Term] {
  rest = terms[terms.partition_point(term => term.end <= start)..]
  rest[..rest.partition_point(term => term.start < end)]
}
