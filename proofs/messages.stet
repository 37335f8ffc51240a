// Describes the message that a template and its values stand for.

part of hangul

import unicode

// One byte of a template's own text, or one pair of braces.
spec type Part = byte(u8) | value([u8]) | particle(Particle)

// Returns none if the template is faulty.
spec fn parts_of(template: [u8]) -> [Part]? {
  decreases template.size

  first = template.first() else return []
  if not is_brace(first) { return [Part.byte(first)] + try parts_of(template[1..]) }
  if template.get(1) == first { return [Part.byte(first)] + try parts_of(template[2..]) }

  end = 1 + try template[1..].find_where(is_brace)
  if first != '{' or template[end] != '}' { return none }
  [try part_between_braces(template[1..end].trim())] + try parts_of(template[end + 1..])
}

spec fn is_brace(byte: u8) -> Bool { byte is '{' | '}' }

spec fn part_between_braces(field: [u8]) -> Part? {
  if field.size == 0 { return none }
  (first, some(second)) = field.cut('/') else return :value(field)
  :particle(
    try Particle.all.first_where(
      particle => particle.has_forms(
        unicode.nfc_spec(first.trim()),
        unicode.nfc_spec(second.trim()),
      )
    )
  )
}

spec fn Particle.has_forms(self, first: [u8], second: [u8]) -> Bool {
  (first == @after_consonant and second == @after_vowel)
    or (first == @after_vowel and second == @after_consonant)
}

spec fn Piece.parts(self) -> [Part] {
  match self {
    :literal(text) => text.bytes.map(byte => Part.byte(byte))
    :value(name) => [:value(name.bytes)]
    :particle(particle) => [:particle(particle)]
  }
}

spec fn parts_in(pieces: [Piece]) -> [Part] { pieces.flat_map(piece => piece.parts()) }

spec fn times_given(name: [u8], values: [(Str, Str)]) -> Int {
  values.count(value => value.0 == name)
}

spec fn has_its_values(parts: [Part], values: [(Str, Str)]) -> Bool {
  every part in parts {
    if part is :value(name) { times_given(name, values) == 1 }
  }
}

spec fn message_of(parts: [Part], values: [(Str, Str)]) -> [u8] {
  part = parts.last() else return []
  before = message_of(parts[..parts.size - 1], values)
  before + match part {
    :byte(byte) => [byte]
    :value(name) => if values.find_where(value => value.0 == name) is some(at) {
      values[at].1.bytes
    } else {
      []
    }
    :particle(particle) => {
      insertions = insertions_in(parts[..parts.size - 1], values)
      particle.after_sound(sound_with(decoded(before), insertions)).bytes
    }
  }
}

// Where each value starts and ends in the message. All the rest is the template's.
spec fn insertions_in(parts: [Part], values: [(Str, Str)]) -> [Insertion] {
  part = parts.last() else return []
  earlier = parts[..parts.size - 1]
  (start, end) = (message_of(earlier, values).size, message_of(parts, values).size)

  // Only a proof's message can be too long for an Int.
  insertions_in(earlier, values)
    + if part is :value(_) and max(start, end) <= Int.max_value() {
      [Insertion { start, end }]
    } else {
      []
    }
}

proof fn literal_is_copied(parts: [Part], bytes: [u8], values: [(Str, Str)]) {
  claim message_of(parts + bytes.map(byte => Part.byte(byte)), values)
    == message_of(parts, values) + bytes
  claim insertions_in(parts + bytes.map(byte => Part.byte(byte)), values)
    == insertions_in(parts, values)

  if not bytes.is_empty() { literal_is_copied(parts, bytes[..bytes.size - 1], values) }
}

proof fn literal_is_read(template: [u8], end: Int) {
  require 0 <= end <= template.size
  require every at in 0..end { not is_brace(template[at]) }
  claim parts_of(template)
    == joined(template[..end].map(byte => Part.byte(byte)), parts_of(template[end..]))
  decreases end

  if end > 0 { literal_is_read(template[1..], end - 1) }
}

spec fn joined(first: [Part], rest: [Part]?) -> [Part]? { first + try rest }
