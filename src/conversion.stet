// A program beside its converted text, and the checks that Python makes of the two.
import ./changes { Change }
import ./python { Python, SyntaxProblem, Tokens }
import ./reading { Item }
import ./remarks { Remark }

pub data Replacement { start: Size, end: Size, text: Text }

pub type Conversion {
  pub readonly original: Text,
  pub readonly converted: Text,
  pub readonly changes: List<Change>,
}
  // The changes account for every difference, so a map that holds them can undo it.
  claim changes.apply(@original, @changes) == @converted.bytes

// A finished conversion, with a note for each name that had to change.
pub data Outcome { conversion: Conversion, notes: List<Remark> }

// The replacements have to be in order, and apart.
pub fn Conversion.of(original: Str, replacements: [Replacement]) -> Conversion {
  claim result.original == original
  claim result.changes.size == replacements.size
  claim every i, change in result.changes { makes(change, original, replacements[i]) }

  var list = List<Change>(), at = 0
  for each in replacements {
    list.push(Change { skip: each.start - at, was: original[each.start..each.end], now: each.text })
    at = each.end
  }

  bytes = changes.apply(original, list) else panic("the changes were cut from this text")
  converted = bytes.into_text() else panic("whole words were replaced by whole words")
  Conversion { original, converted, changes: list }
}

spec fn makes(change: Change, original: [u8], replacement: Replacement) -> Bool {
  replacement.start <= replacement.end <= original.size
    and change.was == original[replacement.start..replacement.end]
    and change.now == replacement.text
}

// Replaces each item whose spelling isn't none.
pub fn Conversion.respelling(original: Str, items: [Item], spellings: [Text?]) -> Conversion {
  proved require spellings.size == items.size and reading.are_cut_from(items, original)
  claim result.original == original

  // Nothing else is changed.
  claim every change in result.changes {
    any i, item in items { change.was == item.text and spellings[i] == change.now }
  }

  var replacements = List<Replacement>()
  for index, item in items {
    invariant every each in replacements {
      any i, other in items {
        each.start == other.start and each.end == other.end and spellings[i] == each.text
      }
    }

    if spellings[index] is some(text) {
      replacements.push(Replacement { start: item.start, end: item.end, text })
    }
  }

  Conversion.of(original, replacements)
}

// Where these places of the original end up. They have to be in order, and inside no change.
pub fn Conversion.converted_offsets(self, offsets: [Size]) -> List<Int> {
  var moved = List<Int>(), next = 0, passed = 0, growth = 0
  for offset in offsets {
    while @changes.get(next) is some(change) and passed + change.skip < offset {
      passed += change.skip + change.was.size
      growth += change.now.size - change.was.size
      next += 1
    }

    moved.push(offset + growth)
  }

  moved
}

// Python's message, with each word that it names as the original has it at that word's place.
fn Conversion.reword(self, problem: SyntaxProblem) -> Text {
  var message = "", at = 0
  for named in problem.named {
    start = changes.original_offset(@changes, named.start)
    end = changes.original_offset(@changes, named.end)
    message.add(problem.message[at..named.at])
    message.add(@original[start..end])
    at = named.at + named.word.size
  }

  message + problem.message[at..]
}

// The first syntax error in the converted text, placed in the original.
pub fn Conversion.syntax_error(self) -> Remark? {
  claim any Python.first_problem(text) returned answer {
    text == @converted and match answer {
      some(problem) =>
        result is some(error) and error.offset == changes.origin(@changes, problem.offset)
      none => result is none
    }
  }

  problem = try Python.first_problem(@converted)
  remarks.syntax_error(changes.original_offset(@changes, problem.offset), @reword(problem))
}

// Reads the converted text afresh, and fails unless it has the original's strings and comments. A
// word that touches a quote could otherwise become the string's prefix.
pub fn Conversion.check_literals(self, original_tokens: Tokens) {
  claim if succeeds {
    has_literals(@converted, literals_in(@original, original_tokens))
  }

  before = literals_of(@original, original_tokens)
  after = literals_of(@converted, Python.tokens(@converted))
  for index in 0..max(before.size, after.size) {
    invariant index <= before.size and index <= after.size
    invariant every i in 0..index { before[i].text == after[i].text }

    if before.get(index)?.text != after.get(index)?.text {
      offset = before.get(index)?.start else @original.size
      fail remarks.refusal(offset, "converting would change this string, so put a space before it")
    }
  }
}

// Whether Python was asked to read both texts, and found the same strings and comments in them.
pub spec fn have_same_literals(original: Str, converted: Str) -> Bool {
  any Python.tokens(text) returned tokens {
    text == original and has_literals(converted, literals_in(original, tokens))
  }
}

spec fn has_literals(source: Str, literals: [[u8]]) -> Bool {
  any Python.tokens(text) returned tokens {
    text == source and literals_in(source, tokens) == literals
  }
}

spec fn literals_in(source: [u8], tokens: Tokens) -> [[u8]] {
  tokens.items
    .filter(token => token.kind is :string | :comment)
    .map(token => source[min(token.start, source.size)..min(token.end, source.size)])
}

data Literal { start: Size, text: Str }

fn literals_of(source: Str, tokens: Tokens) -> List<Literal> {
  claim result.map(literal => literal.text.bytes) == literals_in(source, tokens)

  literals = tokens.items.filter(token => token.kind is :string | :comment)
  literals.map(token => Literal { start: token.start, text: source[token.start..token.end] })
}
