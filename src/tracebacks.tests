const sample = """
  Traceback (most recent call last):
    File "C:\\a b\\p.py", line 7, in <module>
      find(6)
    File "a", line 1, in b/p.py", line 4, in find
      return xs[n]
             ~~^^^
    [Previous line repeated 3 more times]
    File "<string>", line 1, in <module>
  KeyError: 'len'
  """

test "each step has its file and line, and any quote and marks" {
  steps: List<Step> = [
    Step { folder: "C:\\a b\\", file_name: "p.py", line_number: 7, quote: "find(6)" },
    Step {
      folder: "a\", line 1, in b/",
      file_name: "p.py",
      line_number: 4,
      quote: "return xs[n]",
      marks: Marks { start: 7, end: 12 },
    },
    Step { folder: "", file_name: "<string>", line_number: 1 },
  ]
  expect last_in(sample) == Traceback { steps, message: "KeyError: 'len'", rest: "" }
}

const earlier = "{header}\n  File \"p.py\", line 1, in f\n    x\n"

test "only the last traceback counts, whatever comes before it and however its lines end" {
  before = each(
    "Name? ",
    "\u{feff}",
    "{header}\n{header} ",
    "  File \"p.py\", line 1\n",
    earlier,
    "{earlier}OSError\nName? ",
    "{earlier}OSError: a\n\nDuring handling of the above exception, another exception occurred:\n\n",
  )
  report = before + sample + each("", "\n", "\n\n")
  expect last_in(report.replace("\n", each("\n", "\r\n"))) == last_in(sample)
}

test "a message may have many lines, and may speak of a traceback" {
  (message, rest) = each(
    ("OSError: a ", "\n\n  b\nc"),
    ("OSError: a", "\n{header}\nb"),
    ("OSError: {header}", "\n  File \"p.py\", line 2, in g\nKeyError"),
  )
  expect last_in("{earlier}{message}{rest}\n") is some(found)
    and (found.steps.size, found.message, found.rest) == (1, message, rest)
}

test "a quote isn't taken for a header or a step" {
  quote = each("f()  # {header}", "File \"p.py\", line 9, in g")
  report = "{header}\n  File \"p.py\", line 2, in g\n    {quote}\n  File \"p.py\", line 3\nOSError"
  expect last_in(report)?.steps.map(step => step.line_number else 0) == [2, 3]
}

test "a report that's cut short, or has another form, has no traceback" {
  group = "  + Exception Group {header}\n  |   File \"p.py\", line 1, in f\n  | ExceptionGroup: a\n"
  syntax = "  File \"p.py\", line 1\n    a b\n      ^\nSyntaxError: invalid syntax\n"
  expect last_in(each("", header, earlier, "{earlier} ", syntax, group, "{sample}\n\n{group}x"))
    is none
}

test "any lines of a traceback can be read, in any order" (picks: List<u8>) {
  pieces = (sample + "\n\n \n    \n  File \"\", line ").lines()
  report = picks.map(pick => pieces[Int(pick) % pieces.size]).join("\n")
  if last_in(report) is some(found) { expect report.contains(found.message + found.rest) }
}
