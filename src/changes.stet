// Replacements in a text. Every conversion is a list of these, so one proof shows that all of them
// can be undone.
import json { Json }

// Keeps the next `skip` bytes, and then writes `now` in place of `was`. It counts from the end of
// the previous change, so the same number serves in both directions.
pub data Change { skip: Size, was: Text, now: Text }

pub Change is Json

fn Change.fits(self, text: [u8]) -> Bool { @skip <= text.size and text[@skip..].starts_with(@was) }

spec fn all_fit(text: [u8], changes: [Change]) -> Bool {
  change = changes.first() else return true
  end = change.skip + change.was.size
  end <= text.size
    and text[change.skip..end] == change.was.bytes
    and all_fit(text[end..], changes[1..])
}

spec fn changed(text: [u8], changes: [Change]) -> [u8] {
  change = changes.first() else return text
  end = change.skip + change.was.size
  if end > text.size { return text }
  text[..change.skip] + change.now.bytes + changed(text[end..], changes[1..])
}

// Returns none unless the text has each change's `was` where the change expects it.
pub fn apply(text: [u8], changes: [Change]) -> List<u8>? {
  claim (result is not none) == all_fit(text, changes)
  claim if result is some(output) { output == changed(text, changes) }

  var output = List<u8>(), at = 0
  for index, change in changes {
    invariant all_fit(text, changes) == all_fit(text[at..], changes[index..])
    invariant changed(text, changes) == output + changed(text[at..], changes[index..])

    if not change.fits(text[at..]) { return none }
    output.extend(text[at..at + change.skip])
    output.extend(change.now)
    at += change.skip + change.was.size
  }

  output.extend(text[at..])
  output
}

pub fn undoing(changes: [Change]) -> List<Change> {
  changes.map(change => Change { skip: change.skip, was: change.now, now: change.was })
}

pub proof fn undoing_restores_the_text(text: [u8], changes: [Change]) {
  claim if apply(text, changes) is some(output) { apply(output, undoing(changes)) == text }

  if all_fit(text, changes) { opposites_cancel(text, changes, undoing(changes)) }
}

proof fn opposites_cancel(text: [u8], forward: [Change], backward: [Change]) {
  require all_fit(text, forward) and forward.size == backward.size
  require every i in 0..forward.size {
    backward[i].skip == forward[i].skip
      and backward[i].was == forward[i].now
      and backward[i].now == forward[i].was
  }

  claim all_fit(changed(text, forward), backward)
  claim changed(changed(text, forward), backward) == text

  if forward.first() is some(change) {
    opposites_cancel(text[change.skip + change.was.size..], forward[1..], backward[1..])
  }
}

// The change that wrote the output's byte at `offset`, or none if that byte was kept.
spec fn writer(changes: [Change], offset: Int) -> Change? {
  change = changes.first() else return none
  if offset < change.skip { return none }
  if offset < change.skip + change.now.size { return change }
  writer(changes[1..], offset - change.skip - change.now.size)
}

pub spec fn origin(changes: [Change], offset: Int) -> Int {
  change = changes.first() else return offset
  if offset < change.skip + change.now.size { return min(offset, change.skip) }
  change.skip + change.was.size + origin(changes[1..], offset - change.skip - change.now.size)
}

// Where the output's byte at `offset` came from. Any byte of a new word leads to the old word's
// start.
pub fn original_offset(changes: [Change], offset: Size) -> Int {
  claim result == origin(changes, offset)

  var passed = 0, left = offset
  for change in changes {
    if left < change.skip + change.now.size { return passed + min(left, change.skip) }
    passed += change.skip + change.was.size
    left -= change.skip + change.now.size
  }

  passed + left
}

spec fn is_traced(text: [u8], changes: [Change], offset: Int) -> Bool {
  at = origin(changes, offset)
  output = changed(text, changes)
  match writer(changes, offset) {
    some(change) =>
      0 <= at <= text.size - change.was.size and text[at..at + change.was.size] == change.was.bytes
    none => 0 <= at < text.size and 0 <= offset < output.size and text[at] == output[offset]
  }
}

// A kept byte leads back to the same byte, and a new one to the word that was replaced.
pub proof fn offsets_lead_back(text: [u8], changes: [Change], offset: Int) {
  require all_fit(text, changes) and 0 <= offset < changed(text, changes).size

  claim is_traced(text, changes, offset)

  if changes.first() is some(change) and offset >= change.skip + change.now.size {
    offsets_lead_back(
      text[change.skip + change.was.size..],
      changes[1..],
      offset - change.skip - change.now.size,
    )
  }
}
