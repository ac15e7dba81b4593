// Retells a failed run of a converted program, in the student's own text.
import ./changes
import ./conversion { Conversion }
import ./glossary { Glossary }
import ./messages { Raiser, Scene }
import ./python { Python }
import ./remarks { Line, Remark }
import ./terms { Term }
import ./tracebacks { Step }

pub table Mismatch | reason: LogLine {
  other_conversion | "that isn't what the program converts to now, so convert it again"
  no_traceback     | "the report has no traceback with a step in the converted program"
  other_run        | "the report doesn't quote the converted program as it is now, so run it again"
}

// `converted` is what the file at `path` holds. The remarks are about the original text.
pub fn of(
  done: Conversion,
  words: Glossary,
  path: Str,
  converted: [u8],
  report: Str,
) -> List<Remark> {
  // **Only a run of this very program is explained,** and only at the places of the student's
  // steps.
  claim if succeeds { converted == done.converted.bytes }
  claim if succeeds {
    any tracebacks.last_in(text) returned some(traceback) {
      text == report and any parts_marked(steps, source, _) returned parts {
        steps == traceback.steps.filter(step => step.file_name == tracebacks.file_name_of(path))
          and source == done.converted
          and every remark in result {
            any part in parts { remark.offset == changes.origin(done.changes, part.start) }
          }
      }
    }
  }

  if converted != done.converted.bytes { fail Mismatch.other_conversion }
  traceback = tracebacks.last_in(report) else fail Mismatch.no_traceback
  steps = traceback.steps.filter(step => step.file_name == tracebacks.file_name_of(path))
  if steps.is_empty() { fail Mismatch.no_traceback }

  all = terms.terms_of(done, words)
  parts = parts_marked(steps, done.converted, all)
  marked = marked_terms(parts[parts.size - 1], done.converted, all)
  raiser = raiser_of(traceback.steps[traceback.steps.size - 1], steps[steps.size - 1])
  message = messages.reword(traceback.message, Scene { program: all, marked, raiser }, words)
  remarks_at(parts, done, message + traceback.rest)
}

// A file in the program's own folder is the student's or the teacher's, and so are its messages.
fn raiser_of(last: Step, last_own: Step) -> Raiser? {
  if last == last_own or not messages.has_raise(terms.plain_terms_of(try last.quote)) {
    return none
  }

  if last.folder == last_own.folder { :neighbor } else { :library }
}

fn marked_terms(part: Part, converted: Str, all: [Term]) -> List<Term> {
  marked = terms.within(all, part.start, part.end)

  // An f-string is one term, so code that's marked between its braces is read by itself.
  if marked is [string]
      and string.kind == :string
      and string.start < part.start
      and converted.slice(part.start, part.end) is some(code) {
    return terms.plain_terms_of(code)
  }

  marked
}

fn remarks_at(parts: [Part], done: Conversion, message: Str) -> List<Remark> {
  claim every remark in result {
    any part in parts { remark.offset == changes.origin(done.changes, part.start) }
  }

  var shown = List<Remark>()
  for index, part in parts {
    place = changes.original_offset(done.changes, part.start)
    match parts.get(index + 1) {
      some(next) => if changes.original_offset(done.changes, next.start) != place {
        shown.push(remarks.note(place, "called from here"))
      }
      none => shown.push(remarks.error(place, message))
    }
  }

  shown
}

// A range of the converted text.
data Part { start: Size, end: Size }

fn parts_marked(steps: [Step], converted: Str, all: [Term]) -> List<Part> {
  // **Each step quotes its own line,** and its place is on that line.
  claim if succeeds {
    result.size == steps.size and every index, step in steps {
      quotes_line_at(step, result[index].start, remarks.lines_of(converted))
    }
  }

  lines = remarks.lines_of(converted)
  steps.map(step => marked_part(step, lines, all))
}

spec fn quotes_line_at(step: Step, at: Int, lines: [Line]) -> Bool {
  step.line_number is some(number)
    and lines.get(number - 1) is some(line)
    and step.quote is some(quote)
    and quote.trim_prefix("\u{feff}").trim() == line.text.trim()
    and line.start <= at <= line.start + line.text.size
}

fn marked_part(step: Step, lines: [Line], all: [Term]) -> Part {
  claim if succeeds { quotes_line_at(step, result.start, lines) }

  number = step.line_number else fail Mismatch.other_run
  line = lines.get(number - 1) else fail Mismatch.other_run
  quote = step.quote else fail Mismatch.other_run
  if quote[remarks.start_of(quote)..].trim() != line.text.trim() { fail Mismatch.other_run }

  end = line.start + line.text.size
  start = end - line.text.trim_start().size
  marks = step.marks else return Part { start, end }

  // Python quotes a byte-order mark, but counts its marks' bytes as if there were none. So they can
  // be measured in the quote as it is, except that they've been rounded up to whole characters.
  before = quote[..Python.offset_of_column(quote, marks.start)]
  latest = min(start + before.size, end)
  earliest = latest + 1 - (before.char_list().last()?.utf8_size() else 1)
  Part {
    start: max(word_start(all, earliest, latest) else latest, start),
    end: min(start + Python.offset_of_column(quote, marks.end), end),
  }
}

// The start of a word that begins between the two, or else of one that `latest` is inside. Python's
// marks begin inside a method's name if that isn't ASCII, and its owner is on an earlier line.
fn word_start(all: [Term], earliest: Int, latest: Int) -> Int? {
  near = terms.within(all, earliest, latest + 1)
  word = try near.first_where(term => {
    term.kind == :word and (earliest <= term.start <= latest or term.start <= latest < term.end)
  })

  word.start
}
