// The new name that a clash is given.
import ./glossary_file
import ./helpers { name_words, python_of, sample_words }
import ./to_python

test "a new name differs from every other, even in an f-string" {
  expect python_of(sample_words, "len = len_1 = akihta(f'\{len_2}')")
    == "len_3 = len_1 = len(f'\{len_2}')"
}

test "a new name differs from one that's typed in another way, or that begins the file" {
  other = each("ｍax_1", "max_１", "\u{feff}max_1", "f'\{x:\{ｍax_1}}'", "x.max_1", "f(max_1=1)")
  expect python_of(name_words, "{other}\nmax = mihcêt") == "{other}\nmax_2 = max"
}

test "a new name differs from every word of the glossary" {
  words = glossary_file.read("xa = max\n{each("max_1 = abs", "xb-max_1 = abs", "xb = max_1")}")
  expect to_python.convert("max = xa", words).conversion.converted == "max_2 = max"
}
