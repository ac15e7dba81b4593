// Where the two ways to read a base give different answers.
import ./helpers { name_words, python_of }

// Whether a label follows a renamed parameter through `super()`, and whether a method is renamed.
fn answers_for(start: Str) -> (Bool, Bool) {
  label = python_of(name_words, "{start}class B(A):\n def g(s): super().f(max=1)")
  method = python_of(name_words, "{start}class B(A):\n def count(s): 0\n akihtâson = 0")
  (label.contains("f(max_1=1)"), method.contains("def count_1"))
}

const base = "class A:\n def f(s, max): mihcêt\n"

test "a base that's defined twice is the later class for a label, and both for a member" {
  expect answers_for(base) == (true, true)
  expect answers_for("class A(dict): 0\n{base}") == (true, false)
}

test "a base that's also a variable is unknown for a label, and the class for a member" {
  expect answers_for("{base}A = A\n") == (false, true)
}
