import ./glossary { Glossary }
import ./glossary_file
import ./remarks { Remark }

pub const sample_text: Str = embed "../examples/glossary.txt"

// The sample glossary, and some made-up words for what it lacks.
pub fn sample_glossary() -> Glossary {
  glossary_file.read(sample_text + "xfor = for\nxin = in\nxcount = count\nxmatch = match\n")
}

// The first line of each remark, which has its place and its message.
pub fn headlines(source: Str, list: [Remark]) -> Text {
  lines = remarks.lines_of(source)
  list.map(remark => "{remark.show("", lines).cut('\n').0[1..]}").join("\n")
}
