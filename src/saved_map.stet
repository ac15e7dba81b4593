// The file that's saved beside a converted program, and that turns it back into the original.
import codec
import json { Json }
import sha256
import ./changes { Change }
import ./conversion { Conversion }

data SavedMap { original_sha256: Text, converted_sha256: Text, changes: List<Change> }

SavedMap is Json { is_saved = true }

pub type RestoreError = damaged | other_text

fn fingerprint(bytes: [u8]) -> Text { codec.hex(sha256.sha256(bytes)) }

pub fn encode(done: Conversion) -> Text {
  json.encode(SavedMap {
    original_sha256: fingerprint(done.original),
    converted_sha256: fingerprint(done.converted),
    changes: done.changes,
  })
}

// Returns the original's bytes. A text that was edited after it was converted is refused, even if
// the changes still fit, since words that were added to it would be left untranslated.
pub fn restore(converted: [u8], map_text: Str) -> List<u8> {
  map = json.try_decode<SavedMap>(map_text) else fail RestoreError.damaged
  if fingerprint(converted) != map.converted_sha256 { fail RestoreError.other_text }

  original = changes.apply(converted, changes.undoing(map.changes)) else fail RestoreError.damaged
  if fingerprint(original) != map.original_sha256 { fail RestoreError.damaged }
  original
}

// **The round trip.** A conversion's own map is always accepted, and restores every byte.
pub fn round_trip(done: Conversion) -> Bool {
  claim succeeds and result

  proof changes.undoing_restores_the_text(done.original, done.changes)
  restore(done.converted, encode(done)) == done.original.bytes
}
