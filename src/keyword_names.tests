// Keywords that a student uses as names.
import ./helpers { headlines, python_of, sample_glossary, sample_words }
import ./to_python

test "a Python keyword that the student uses as a name is renamed" {
  expect python_of(sample_words, "class = 4\nmasinaha(class, 'class')")
    == "class_1 = 4\nprint(class_1, 'class')"
  expect python_of(sample_words, "xfor in xin x: masinaha(in)") == "for in_1 in x: print(in_1)"
  expect python_of(sample_words, "def as(is, *pass): is + pass")
    == "def as_1(is_1, *pass_1): is_1 + pass_1"
  expect python_of(sample_words, "x.from = 1\nx.from += 1") == "x.from_1 = 1\nx.from_1 += 1"
  expect python_of(sample_words, "pass = []\npass[0] = 1\npass.sort()")
    == "pass_1 = []\npass_1[0] = 1\npass_1.sort()"
}

test "a Cree keyword that the student uses as a name is kept, with a note" {
  source = "kotak = 1\nkîspin kotak: masinaha(kotak)\nkotak: pass"
  expect python_of(sample_words, source) == "kotak = 1\nif kotak: print(kotak)\nelse: pass"
  expect headlines(source, to_python.convert(source, sample_glossary()).notes)
    == "1:1: note: `kotak` is read as your own name here, and not as `else`"
}

test "a keyword that begins its own statement stays a keyword" {
  expect python_of(sample_words, "break = 1\nwhile break: break")
    == "break_1 = 1\nwhile break_1: break"
  expect python_of(sample_words, "def f(return): return (return)")
    == "def f(return_1): return (return_1)"
}

test "a student's function is called, though `del()` is a statement in Python" {
  expect python_of(sample_words, "def del(): x\ndel()") == "def del_1(): x\ndel_1()"
}

test "a keyword that's only misplaced is still an error" {
  expect python_of(sample_words, "masinaha(x, kotak)") == "1:13: error: invalid syntax"
  expect python_of(sample_words, "xfor xin x: pass") == "1:6: error: invalid syntax"
}

test "an error comes with the notes that may explain it" {
  expect python_of(sample_words, "êkwa = 1\nx = y êkwa z") == """
    2:7: error: invalid syntax
    1:1: note: `êkwa` is read as your own name here, and not as `and`
    """
}
