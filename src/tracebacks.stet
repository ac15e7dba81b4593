// Reads the last traceback in a report of what Python 3.11 printed.

const header = "Traceback (most recent call last):"
const file_prefix = "  File \""
const quote_margin = "    "

// The columns of a quote that have `~` or `^` under them, as Python counts columns.
pub data Marks { start: Size, end: Size }

pub data Step {
  folder: Text,
  file_name: Text,
  line_number: Size?,  // none for the -1 of code that has no line
  quote: Text? = none,
  marks: Marks? = none,
}

// The message begins with the error's kind. `rest` has its further lines, each after a line end.
pub data Traceback { steps: List<Step>, message: Text, rest: Text }

// Returns none if there's no traceback, or the last one is cut short or has another form.
pub fn last_in(report: Str) -> Traceback? {
  lines = report.lines()
  var start: Size? = none, end = 0, at = 0
  while at < lines.size {
    if begins_traceback(lines[at..]) {
      // Neither a quote nor the start of the message is a header, whatever it says.
      start = at + 1
      end = at + 1 + indented_count(lines[at + 1..])
      at = if lines.get(end) == header { end } else { end + 1 }
    } else {
      at += 1
    }
  }

  steps = steps_in(lines[(try start)..end])
  if steps.is_empty() { return none }
  said = lines[end..]
  last = try said.find_last_where(line => not line.is_blank())
  Traceback { steps, message: said[0], rest: said[1..last + 1].map(line => "\n{line}").join("") }
}

// That includes an exception group's, which has a bar in its margin and isn't read any further.
fn begins_traceback(lines: [Str]) -> Bool {
  lines[0].ends_with(header)
    and lines.get(1) is some(next)
    and next.trim_chars(ascii_set(" |")).starts_with(file_prefix.trim())
}

fn indented_count(lines: [Str]) -> Size {
  lines.find_where(line => not line.starts_with(" ")) else lines.size
}

fn steps_in(lines: [Str]) -> List<Step> {
  var steps = List<Step>()
  for at, line in lines {
    var step = step_of(line) else continue
    if lines.get(at + 1)?.strip_prefix(quote_margin) is some(quote) {
      step.quote = quote
      step.marks = marks_of(lines.get(at + 2) else "")
    }

    steps.push(step)
  }

  steps
}

// Reads a line such as `  File "class/p.py", line 5, in f`.
fn step_of(line: Str) -> Step? {
  (path, some(place)) =
    (try line.strip_prefix(file_prefix)).cut_last_text("\", line ") else return none

  file_name = file_name_of(path)
  Step {
    folder: path[..path.size - file_name.size],
    file_name,
    line_number: Size.of(place.cut(',').0.to_int() else -1),
  }
}

fn marks_of(line: Str) -> Marks? {
  under_quote = try line.strip_prefix(quote_margin)
  start = try under_quote.find_in(mark_characters)
  Marks { start, end: under_quote.skip(start, mark_characters) }
}

const mark_characters = ascii_set("~^")

// A report may come from another system, so either slash ends a folder's name.
pub fn file_name_of(path: Str) -> Str {
  path[(path.bytes.find_last_where(byte => byte is '/' | '\\') else -1) + 1..]
}
