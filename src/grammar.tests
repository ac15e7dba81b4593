import ./python { Python }

// Places where two words might stand together. The words go in place of the `@`.
const contexts = """
  @|@ x|x @ x|x @ x x|x = @ x else x|@: pass|@ x: pass|x = [x @ in x]|x = [@ x in x]|x = (@)
  |x = (@ x)|x = (@: x)|x = x if @ x|x = x if x @|x = x if x @ x|x = x if x @: x|x = x @|x = x @: x
  |@(): pass|@ x(): pass|@ x in x: pass|@ in x: pass|@ import x|from @ x|import @ x|import x @
  |raise @ x|raise x @|with @ x: pass|with x @: pass|for @ x: pass|for x @: pass|x = [@ for x in x]
  |x = [x for x in x @]|x = [x for x in x @ x]|try: pass\n  @: pass|if x: pass\n  @: pass
  |if x: pass\n  @ x: pass|@:\n    case x: pass|def g(): @ x
  """

fn is_python(words: Str) -> Bool {
  contexts.split('|').any(context => {
    statement = context.trim().replace("@", words)
    Python.first_problem("async def f():\n  {statement}\n") is none
  })
}

test "words that are said never to stand together are a syntax error wherever they're tried" {
  set_time_limit(120s)
  words = keywords.keys() + ["name", "match"]
  for first in words {
    for second in words {
      if not can_follow(first, second) { expect not is_python("{first} {second}") }
      if not can_follow_minus(first, second) { expect not is_python("{first}-{second}") }
    }
  }

  expect ["not in", "yield from", "name if", "match name", "return-name"].all(is_python)
}
