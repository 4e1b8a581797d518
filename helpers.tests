// Shorthand that the tests share.

import ./wording { Segment, Wording }

// Returns the time that's this long after the start of a test.
pub fn at(offset: Duration) -> MonotonicTime { MonotonicTime.distant_past() + 1000h + offset }

// Makes a wording with a segment of one second for each word.
pub fn words(text: Str) -> Wording {
  Wording(text.words().map(word => Segment { text: word, length: 1s }))
}
