// The ways for a program to be misread, and which one is reported if it has several.
import ./remarks { Refusal, Remark }

// The first kind here wins, wherever it is in the program. A last resort also gives way to any
// error in writing out the Python, since a word with nothing to refer to is the plainer reason.
//
// Within a kind, the first place wins. `unknown_word` and `missed_spelling` have the same message,
// so whichever of them wins, it's given at the first f-string that has either.
pub table Kind    | is_last_resort: Bool {
  unknown_word    | false  // an f-string's word needs translating, or its variable is translated
  unclear_phrase  | false  // a phrase may have the student's name in it
  split_values    | false  // an f-string parts two spellings of a name, and both are given a value
  split_use       | true   // the same, but one of them is only read or updated
  missed_spelling | true   // an f-string's word means something that's spelled in another way
}

pub data Fault { kind: Kind, error: Remark }

pub fn first(found: [Fault]) -> Fault? {
  claim (result is none) == found.is_empty()

  found.min_by(fault => (Int(fault.kind), fault.error.offset))
}

pub fn Fault.refusal(self) -> Refusal { Refusal { remarks: [@error] } }
