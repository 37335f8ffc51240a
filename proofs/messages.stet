// Describes the message that a template and its values stand for.

part of hangul

// One byte of a template's own text, or one pair of braces.
spec type Part = byte(u8) | value([u8]) | particle(Particle)

spec fn Piece.parts(self) -> [Part] {
  match self {
    :literal(text) => text.bytes.map(byte => Part.byte(byte))
    :value(name) => [:value(name.bytes)]
    :particle(particle) => [:particle(particle)]
  }
}

spec fn parts_in(pieces: [Piece]) -> [Part] { pieces.flat_map(piece => piece.parts()) }

spec fn times_given(name: [u8], values: [(Str, Str)]) -> Int {
  values.count(value => value.0 == name)
}

spec fn has_its_values(parts: [Part], values: [(Str, Str)]) -> Bool {
  every part in parts {
    if part is :value(name) { times_given(name, values) == 1 }
  }
}

spec fn message_of(parts: [Part], values: [(Str, Str)]) -> [u8] {
  part = parts.last() else return []
  before = message_of(parts[..parts.size - 1], values)
  before + match part {
    :byte(byte) => [byte]
    :value(name) => if values.find_where(value => value.0 == name) is some(at) {
      values[at].1.bytes
    } else {
      []
    }
    :particle(particle) => particle.after_sound(sound_of(decoded(before))).bytes
  }
}

proof fn literal_is_copied(parts: [Part], bytes: [u8], values: [(Str, Str)]) {
  claim message_of(parts + bytes.map(byte => Part.byte(byte)), values)
    == message_of(parts, values) + bytes

  if not bytes.is_empty() { literal_is_copied(parts, bytes[..bytes.size - 1], values) }
}
