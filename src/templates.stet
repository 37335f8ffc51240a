// Fills in messages, with each particle in the form that suits what comes before it.

part of hangul

import unicode

// A message whose braces and particles have been checked. In its text:
// - `{name}` stands for a value.
// - `{을/를}` stands for a Particle, with its two forms in either order.
// - `{{` and `}}` stand for one brace.
pub type Template { pieces: List<Piece> }

type Piece = literal(Text) | value(Text) | particle(Particle)

// Each Size is the position of a brace in the template, in bytes.
pub type TemplateError =
  | unclosed_brace(Size)
  | unopened_brace(Size)
  | empty_braces(Size)
  | unknown_particle(Text)

TemplateError is Shown {
  fn text(self) -> Text {
    match self {
      :unclosed_brace(at) => "the \{ at byte {at} isn't closed"
      :unopened_brace(at) => "the } at byte {at} closes nothing"
      :empty_braces(at) => "the braces at byte {at} are empty"
      :unknown_particle(forms) => "{forms} isn't a known pair of particle forms"
    }
  }
}

// Each case holds the value's name.
pub type ValueError = missing(Text) | repeated(Text)

ValueError is Shown {
  fn text(self) -> Text {
    match self {
      :missing(name) => "no value is given for {name}"
      :repeated(name) => "more than one value is given for {name}"
    }
  }
}

// Reads a template and fills it in, in one call. Each of the values is a name and its text.
pub fn fill(template: Str, values: [(Str, Str)]) -> Text fails TemplateError | ValueError {
  claim terminates
  claim if parts_of(template) is some(parts) and has_its_values(parts, values) {
    succeeds and result == message_of(parts, values)
  } else {
    fails
  }

  Template.parse(template).fill(values)
}

// Reads a template, so that its mistakes can be found before there's a message to show.
pub fn Template.parse(text: Str) -> Template fails TemplateError {
  claim terminates
  claim if succeeds { parts_of(text) == parts_in(result.pieces) } else { parts_of(text) is none }

  var pieces = List<Piece>(), rest = text
  while not rest.is_empty() {
    invariant parts_of(text) == joined(parts_in(pieces), parts_of(rest))

    (piece, after) = first_piece(rest, text.size - rest.size)
    pieces.push(piece)
    rest = after
  }

  Template { pieces }
}

const braces = ascii_set("\{}")

// Returns the piece that starts the text, and what follows it. `at` is only for errors.
fn first_piece(text: Str, at: Size) -> (Piece, Str) fails TemplateError {
  proved require not text.is_empty()
  claim if succeeds {
    result.1.size < text.size and parts_of(text) == joined(result.0.parts(), parts_of(result.1))
  } else {
    parts_of(text) is none
  }

  if text.strip_prefix(`{{`) is some(rest) { return (:literal(`{`), rest) }
  if text.strip_prefix(`}}`) is some(rest) { return (:literal(`}`), rest) }
  if text.starts_with(`}`) { fail :unopened_brace(at) }

  opened = text.strip_prefix(`{`) else {
    (literal, rest) = split_at_brace(text)
    proof literal_is_read(text, literal.size)
    return (:literal(literal), rest)
  }

  (field, closing) = split_at_brace(opened)
  rest = closing.strip_prefix(`}`) else fail :unclosed_brace(at)
  (field_piece(field.trim(), at), rest)
}

fn split_at_brace(text: Str) -> (Str, Str) {
  claim text == result.0 + result.1
  claim result.0.size == (text.bytes.find_where(is_brace) else text.size)

  end = text.find_in(braces) else text.size
  (text[..end], text[end..])
}

fn field_piece(field: Str, at: Size) -> Piece fails TemplateError {
  claim if part_between_braces(field) is some(part) {
    succeeds and result.parts() == [part]
  } else {
    fails
  }

  if field.is_empty() { fail :empty_braces(at) }
  (first, some(second)) = field.cut('/') else return :value(field)
  particle = Particle.with_forms(unicode.nfc(first.trim()), unicode.nfc(second.trim()))
  :particle(particle else fail :unknown_particle(field))
}

fn Particle.with_forms(first: Str, second: Str) -> Particle? {
  claim result == Particle.all.first_where(particle => particle.has_forms(first, second))

  try Particle.all.first_where(particle => {
    forms = (particle.after_consonant, particle.after_vowel)
    forms == (first, second) or forms == (second, first)
  })
}

// Returns the finished message. Values are copied as they are, even if they hold braces, and those
// that the template doesn't name are ignored.
pub fn Template.fill(self, values: [(Str, Str)]) -> Text fails ValueError {
  claim terminates
  claim succeeds == has_its_values(parts_in(@pieces), values)
  claim if succeeds { result == message_of(parts_in(@pieces), values) }

  var message = "", insertions = List<Insertion>()
  for at, piece in @pieces {
    // The message so far is what the pieces so far stand for.
    invariant message == message_of(parts_in(@pieces[..at]), values)
    invariant insertions == insertions_in(parts_in(@pieces[..at]), values)
    invariant follow_one_another(insertions)
    invariant every insertion in insertions { insertion.end <= message.size }

    proof text_decodes(message)
    if piece is :literal(text) {
      proof literal_is_copied(parts_in(@pieces[..at]), text, values)
    }

    match piece {
      :literal(text) => message.add(text)
      :value(name) => {
        start = message.size
        message.add(value_named(name, values))
        insertions.push(Insertion { start, end: message.size })
      }
      :particle(particle) => message.add(particle.after_sound(ending_with(message, insertions)))
    }
  }

  message
}

fn value_named(name: Str, values: [(Str, Str)]) -> Str fails ValueError {
  claim succeeds == (times_given(name, values) == 1)
  claim if succeeds {
    every value in values {
      if value.0 == name { result == value.1 }
    }
  }

  at = values.find_where(value => value.0 == name) else fail :missing(name)
  if values[at + 1..].any(value => value.0 == name) { fail :repeated(name) }
  values[at].1
}
