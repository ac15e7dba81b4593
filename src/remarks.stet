// Errors and notes about a place in a file, and how they're shown.
import unicode

const byte_order_mark = "\u{feff}"

pub type Severity = error | note

// `offset` counts bytes in the file that the person wrote.
pub data Remark { severity: Severity, offset: Int, message: Text, is_about_syntax: Bool = false }

// A file can't be used, for the reasons in these remarks.
pub data Refusal { remarks: List<Remark> }

pub fn error(offset: Int, take message: Text) -> Remark {
  Remark { severity: :error, offset, message }
}

pub fn syntax_error(offset: Int, take message: Text) -> Remark {
  Remark { severity: :error, offset, message, is_about_syntax: true }
}

pub fn note(offset: Int, take message: Text) -> Remark {
  Remark { severity: :note, offset, message }
}

pub fn refusal(offset: Int, take message: Text) -> Refusal {
  Refusal { remarks: [error(offset, message)] }
}

// Where a file's contents begin, which is after any byte-order mark.
pub fn start_of(text: Str) -> Size {
  if text.starts_with(byte_order_mark) { byte_order_mark.size } else { 0 }
}

pub data Line { start: Size, text: Str }

// Like Python, this ends a line at LF, CR LF or CR.
spec fn follows_line_end(text: [u8], at: Int) -> Bool {
  0 < at <= text.size and (text[at - 1] == '\n' or (text[at - 1] == '\r' and text.get(at) != '\n'))
}

spec fn line_number(text: [u8], at: Int) -> Int {
  if at <= 0 {
    1
  } else {
    line_number(text, at - 1) + if follows_line_end(text, at) { 1 } else { 0 }
  }
}

spec fn is_one_line(text: [u8], start: Int, end: Int) -> Bool {
  0 <= start <= end <= text.size and every at in start..end { text[at] is not '\r' | '\n' }
}

// Whether this is the whole of that line of the text, without its line end.
spec fn is_line(line: Line, number: Int, text: Str) -> Bool {
  end = line.start + line.text.size
  is_one_line(text, line.start, end)
    and line.text == text.bytes[line.start..end]
    and (end == text.size or text[end] is '\r' | '\n')
    and (if number == 1 {
      line.start == start_of(text)
    } else {
      follows_line_end(text, line.start)
    })
    and line_number(text, line.start) == number
}

pub fn lines_of(text: Str) -> List<Line> {
  claim result.size == line_number(text, text.size)
  claim every index, line in result { is_line(line, index + 1, text) }

  var lines = List<Line>(), start = start_of(text)
  while text[start..].find_in(line_breaks) is some(size) {
    invariant start <= text.size and line_number(text, start) == lines.size + 1
    invariant if lines.is_empty() { start == start_of(text) } else { follows_line_end(text, start) }

    proof no_line_begins(text, start, start + size)
    lines.push(Line { start, text: text[start..start + size] })
    start += size + if text[start + size..].starts_with("\r\n") { 2 } else { 1 }
  }

  // The rest of the text is the last line.
  proof no_line_begins(text, start, text.size)
  lines.push(Line { start, text: text[start..] })
  lines
}

const line_breaks = ascii_set("\r\n")

proof fn no_line_begins(text: [u8], start: Int, end: Int) {
  require is_one_line(text, start, end)
  claim line_number(text, end) == line_number(text, start)
}

// Gives the remark's line and column, and then the line itself with a caret under the place. A
// column counts characters as a reader sees them, so a letter and its accent are one.
pub fn Remark.show(self, file_name: Str, lines: [Line]) -> Text {
  (number, before) = place_of(@offset, lines)
  column = unicode.grapheme_count(before) + 1
  margin = before.split('\t').map(part => " ".repeat(unicode.display_width(part))).join("\t")
  line = lines[number - 1].text

  "{file_name}:{number}:{column}: {@severity.name}: {@message}\n  {line}\n  {margin}^"
}

pub fn line_at(offset: Int, lines: [Line]) -> Line { lines[place_of(offset, lines).0 - 1] }

// The line's number, and as much of the line as comes before the offset.
fn place_of(offset: Int, lines: [Line]) -> (Int, Str) {
  number = max(lines.partition_point(line => line.start <= offset), 1)
  line = lines[number - 1]
  (number, line.text.first_bytes(max(offset - line.start, 0)))
}

// **A remark is shown at its place.** `before` is the text from the start of a line, at `start`, as
// far as the remark.
pub proof fn shows_its_place(remark: Remark, file_name: Str, text: Str, start: Size, before: Str) {
  require start == start_of(text) or follows_line_end(text, start)
  require is_one_line(text, start, remark.offset) and before == text.bytes[start..remark.offset]

  spec column = unicode.grapheme_count(before) + 1
  claim if remark.show(file_name, lines_of(text)) returns shown {
    shown.starts_with("{file_name}:{line_number(text, remark.offset)}:{column}: ")
  }

  lines = lines_of(text)
  number = line_number(text, start)

  // The lines are in order, so the search finds the one that begins at `start`.
  prove every index, line in lines { (line.start <= remark.offset) == (index < number) }

  line = lines[number - 1]
  prove line.start == start

  prove line.text.bytes[..before.size] == before
  prove line.text.is_boundary(before.size)
}

// Escapes what a terminal would act on, but for line ends, tabs and colors, as `io.print_error`
// does.
pub fn escaped(text: Str) -> Text {
  var safe = ""
  for (at, c) in unicode.char_indices(text) {
    if c.is_unsafe_to_print() and c is not '\n' | '\t' and not begins_with_color(text[at..]) {
      for byte in text.bytes[at..at + c.utf8_size()] { safe.add("\\x{Int(byte).hex(2)}") }
    } else {
      safe.push_char(c)
    }
  }

  safe
}

fn begins_with_color(text: Str) -> Bool {
  text.starts_with("\u{1b}[") and text.get(text.skip(2, ascii_set("0123456789;:"))) == 'm'
}
