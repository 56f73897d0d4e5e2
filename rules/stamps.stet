// What it takes for stamps to tell pages apart, in the words that claims use.

part of stamp

// This is what a stamp takes on trust never to happen.
pub spec fn is_collision(a: Text, b: Text) -> Bool {
  a != b and sha256.sha256(a) == sha256.sha256(b)
}

// Different values have different texts because a text can be read back, given the memory to do so.
pub fn is_readable(text: Str) -> Bool { json.try_decode<Stamped>(text) is not none }
