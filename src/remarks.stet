// Errors and notes about a place in a file, and how they're shown.
import unicode

const byte_order_mark = "\u{feff}"

pub type Severity = error | note

// `offset` counts bytes in the file that the person wrote.
pub data Remark { severity: Severity, offset: Int, message: Text }

// A file can't be used, for the reasons in these remarks.
pub data Refusal { remarks: List<Remark> }

pub fn error(offset: Int, take message: Text) -> Remark {
  Remark { severity: :error, offset, message }
}

pub fn note(offset: Int, take message: Text) -> Remark {
  Remark { severity: :note, offset, message }
}

pub fn refusal(offset: Int, take message: Text) -> Refusal {
  Refusal { remarks: [error(offset, message)] }
}

// Where a file's contents begin, which is after any byte-order mark.
pub fn start_of(text: Str) -> Size {
  if text.starts_with(byte_order_mark) { byte_order_mark.size } else { 0 }
}

pub data Line { start: Size, text: Str }

// Like Python, this ends a line at LF, CR LF or CR. There's always at least one line.
pub fn lines_of(text: Str) -> List<Line> {
  var lines = List<Line>(), start = start_of(text)
  while text[start..].find_in(line_breaks) is some(size) {
    lines.push(Line { start, text: text[start..start + size] })
    start += size + if text[start + size..].starts_with("\r\n") { 2 } else { 1 }
  }

  lines.push(Line { start, text: text[start..] })
  lines
}

const line_breaks = ascii_set("\r\n")

// Gives the remark's line and column, and then the line itself with a caret under the place. A
// column counts characters as a reader sees them, so a letter and its accent are one.
pub fn Remark.show(self, file_name: Str, lines: [Line]) -> Text {
  number = max(lines.partition_point(line => line.start <= @offset), 1)
  line = lines[number - 1]
  before = line.text.first_bytes(max(@offset - line.start, 0))
  column = unicode.grapheme_count(before) + 1
  margin = before.split('\t').map(part => " ".repeat(unicode.display_width(part))).join("\t")

  "{file_name}:{number}:{column}: {@severity.name}: {@message}\n  {line.text}\n  {margin}^"
}
