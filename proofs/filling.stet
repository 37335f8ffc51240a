// Proves what a template's author relies on, by what each thing that's added to a template adds to
// its message.

part of hangul

import unicode

// A value appears exactly as it was given, whatever it holds and whatever the other names are.
pub proof fn value_appears_as_given(
  longer: Str,
  template: Str,
  values: [(Str, Str)],
  name: Str,
  value: Str,
) {
  require longer == template + `{` + name + `}`
  require name.size > 0
    and name == name.trim()
    and every byte in name.bytes { byte is not '{' | '}' | '/' }
  require values.has((name, value)) and times_given(name, values) == 1

  claim if fill(template, values) returns message { fill(longer, values) == message + value }

  field_is_read(name)
  parts_are_joined(template, `{`.bytes + name + `}`)
  prove part_between_braces(name.bytes.trim()) == Part.value(name.bytes)
}

// A particle in a template, with its forms in either order, is the one that `attach` would add.
// Only a value that isn't inert can change that, and then only to both forms.
pub proof fn particle_is_as_attached(
  longer: Str,
  template: Str,
  values: [(Str, Str)],
  particle: Particle,
  first: Str,
  second: Str,
) {
  require longer == template + `{` + first + "/" + second + `}`
  require particle.has_forms(first, second)

  claim if fill(template, values) returns message {
    fill(longer, values) == attach(message, particle)
      or (fill(longer, values) == message + particle.both and not are_inert(values))
  }

  spec field = first.bytes + "/" + second
  forms_are_read(particle, first, second)
  field_is_read(field)
  parts_are_joined(template, `{`.bytes + field + `}`)
  if fill(template, values) returns message and parts_of(template) is some(parts) {
    text_decodes(message)
    text_encodes(message)
    spec insertions = insertions_in(parts, values)
    values_only_hide_a_sound(chars_of(message), false, false, insertions)
    if are_inert(values) {
      insertions_are_inert(parts, values)
      prove every at in 0..chars_of(message).size {
        is_inert_at(chars_of(message), at, insertions)
      } by {
        message_is_inert_at(message, insertions, at)
      }

      inert_values_hide_no_sound(chars_of(message), false, insertions)
    }
  }
}

// A value can't close a parenthesis that it didn't open, whatever was written before it.
pub proof fn stray_closing_parenthesis_gets_both_forms(
  longer: Str,
  template: Str,
  values: [(Str, Str)],
  value: Str,
) {
  require longer == template + `{a}{이/가}`
  require values.has(("a", value)) and times_given("a", values) == 1
  require chars_of(value).last() == ')' and every char in chars_of(value) { char != '(' }

  claim if fill(template, values) returns message {
    fill(longer, values) == message + value + "이(가)"
  }

  if fill(template, values) returns message and parts_of(template) is some(parts) {
    spec insertions = insertions_with_a(parts, values)
    particle_follows_value(longer, template, values, value, "")
    texts_are_joined(message, value)
    stray_closing_is_split(chars_of(message), chars_of(value), insertions)
  }
}

// Nor can the template close one that a value left open.
pub proof fn stray_opening_parenthesis_gets_both_forms(
  longer: Str,
  template: Str,
  values: [(Str, Str)],
  value: Str,
) {
  require longer == template + `{a}){이/가}`
  require values.has(("a", value)) and times_given("a", values) == 1
  require chars_of(value).has('(')

  claim if fill(template, values) returns message {
    fill(longer, values) == message + value + ")이(가)"
  }

  if fill(template, values) returns message and parts_of(template) is some(parts) {
    particle_follows_value(longer, template, values, value, ")")
    texts_are_joined(message, value)
    stray_opening_is_split(chars_of(message), chars_of(value), insertions_with_a(parts, values))
  }
}

// A value can't take another word's particle, whatever was written before it. Digits are left out,
// since a number is read across values.
pub proof fn value_gets_its_own_particle_or_both(
  longer: Str,
  template: Str,
  values: [(Str, Str)],
  value: Str,
) {
  require longer == template + `{a}{이/가}`
  require values.has(("a", value)) and times_given("a", values) == 1
  require chars_of(value).any(char => not is_invisible_spec(char))
  require every char in chars_of(value) { char is not '0'..='9' }

  claim if fill(template, values) returns message {
    fill(longer, values) == message + attach(value, :i_ga)
      or fill(longer, values) == message + value + "이(가)"
  }

  if fill(template, values) returns message and parts_of(template) is some(parts) {
    spec insertions = insertions_with_a(parts, values)
    particle_follows_value(longer, template, values, value, "")
    texts_are_joined(message, value)
    sound_is_the_values(
      chars_of(message),
      chars_of(value),
      Insertion { start: message.size, end: message.size + value.size },
      insertions,
      false,
      false,
    )
  }
}

// A value that ends with inches or feet gets both forms, whatever quotes were left open before it.
pub proof fn measure_gets_both_forms(
  longer: Str,
  template: Str,
  values: [(Str, Str)],
  value: Str,
  before: [Char],
  digit: Char,
  mark: Char,
) {
  require longer == template + `{a}{이/가}`
  require values.has(("a", value)) and times_given("a", values) == 1
  require chars_of(value) == before + [digit, mark]
  require digit is '0'..='9' and mark is '"' | '\'' | '’' | '”'
  require every char in before { char is not '"' | '\'' | '‘' | '“' }

  claim if fill(template, values) returns message {
    fill(longer, values) == message + value + "이(가)"
  }

  if fill(template, values) returns message and parts_of(template) is some(parts) {
    spec insertions = insertions_with_a(parts, values)
    particle_follows_value(longer, template, values, value, "")
    texts_are_joined(message, value)
    unit_mark_is_stray(chars_of(message), before + [digit], mark, insertions)
    prove sound_with(chars_of(message) + chars_of(value), insertions) is none
  }
}

spec fn insertions_with_a(parts: [Part], values: [(Str, Str)]) -> [Insertion] {
  insertions_in(parts + [Part.value("a".bytes)], values)
}

// What `fill` adds for a value, some of the template's own text, and then a particle.
proof fn particle_follows_value(
  longer: Str,
  template: Str,
  values: [(Str, Str)],
  value: Str,
  between: Str,
) {
  require longer == template + `{a}` + between + `{이/가}`
  require values.has(("a", value)) and times_given("a", values) == 1
  require every byte in between.bytes { not is_brace(byte) }

  claim if fill(template, values) returns message and parts_of(template) is some(parts) {
    insertions = insertions_with_a(parts, values)
    sound = sound_with(chars_of(message) + chars_of(value) + chars_of(between), insertions)
    insertions.has(Insertion { start: message.size, end: message.size + value.size })
      and fill(longer, values) == message + value + between + Particle.i_ga.after_sound(sound)
  }

  spec literal = between.bytes.map(byte => Part.byte(byte))
  spec added = `{a}`.bytes + between + `{이/가}`
  parts_are_joined(template, added)
  prove parts_of(added) == [Part.value("a".bytes)] + literal + [Part.particle(:i_ga)] by {
    field_is_read("a")
    field_is_read("이/가")
    forms_are_read(:i_ga, "이", "가")
    literal_is_read(between, between.size)
    parts_are_joined(between, `{이/가}`)
    parts_are_joined(`{a}`, between.bytes + `{이/가}`)
  }

  if fill(template, values) returns message and parts_of(template) is some(parts) {
    spec with_value = parts + [Part.value("a".bytes)]
    spec insertions = insertions_with_a(parts, values)
    spec sound = sound_with(chars_of(message) + chars_of(value) + chars_of(between), insertions)
    prove message_of(with_value, values) == message.bytes + value
    prove insertions.has(Insertion { start: message.size, end: message.size + value.size })
    literal_is_copied(with_value, between, values)
    texts_are_joined(message, value)
    utf8_join(message, value)
    decodings_are_joined(message.bytes + value, between)
    text_decodes(between)
    prove message_of(with_value + literal + [Part.particle(:i_ga)], values)
      == message.bytes + value + between + Particle.i_ga.after_sound(sound)
  }
}

pub proof fn plain_text_is_copied(longer: Str, template: Str, values: [(Str, Str)], text: Str) {
  require longer == template + text
  require every byte in text.bytes { byte is not '{' | '}' }

  claim if fill(template, values) returns message { fill(longer, values) == message + text }

  literal_is_read(text, text.size)
  parts_are_joined(template, text)
  if parts_of(template) is some(parts) { literal_is_copied(parts, text, values) }
}

// Nothing later in a template changes what has been written.
pub proof fn message_only_grows(longer: Str, template: Str, values: [(Str, Str)], more: Str) {
  require longer == template + more

  claim if fill(template, values) returns start and fill(longer, values) returns message {
    message.starts_with(start)
  }

  parts_are_joined(template, more)
  if parts_of(template) is some(parts) and parts_of(more) is some(added) {
    parts_only_add(parts, added, values)
  }
}

// A sound start doesn't save a template whose rest would be refused.
pub proof fn nothing_is_half_filled(longer: Str, template: Str, values: [(Str, Str)], more: Str) {
  require longer == template + more

  claim if fill(template, values) succeeds and fill(more, values) fails {
    fill(longer, values) fails
  }

  parts_are_joined(template, more)
}

proof fn parts_are_joined(template: [u8], more: [u8]) {
  claim if parts_of(template) is some(parts) {
    parts_of(template + more) == joined(parts, parts_of(more))
  }

  decreases template.size

  if template.first() is some(first) {
    if not is_brace(first) {
      parts_are_joined(template[1..], more)
    } else if template.get(1) == first {
      parts_are_joined(template[2..], more)
    } else if template[1..].find_where(is_brace) is some(size) {
      parts_are_joined(template[size + 2..], more)
      prove (template + more)[1..].find_where(is_brace) == size
    }
  }
}

proof fn field_is_read(field: [u8]) {
  require field.size > 0 and every byte in field { not is_brace(byte) }
  claim if part_between_braces(field.trim()) is some(part) {
    parts_of(`{`.bytes + field + `}`) == [part]
  }
}

proof fn forms_are_read(particle: Particle, first: [u8], second: [u8]) {
  spec field = first + "/" + second

  require particle.has_forms(first, second)

  claim every byte in field { not is_brace(byte) } by { cases particle }
  claim part_between_braces(field.trim()) == Part.particle(particle)

  forms_are_composed(particle)
  prove field.trim() == field by { cases particle }
  prove field.cut('/') == (first, second) by { cases particle }
  prove first.trim() == first and second.trim() == second by { cases particle }
  prove Particle.all.first_where(other => other.has_forms(first, second)) == particle by {
    cases particle
  }
}

proof fn forms_are_composed(particle: Particle) {
  claim unicode.nfc_spec(particle.after_consonant) == particle.after_consonant by { cases particle }
  claim unicode.nfc_spec(particle.after_vowel) == particle.after_vowel by { cases particle }
}

proof fn parts_only_add(parts: [Part], added: [Part], values: [(Str, Str)]) {
  claim message_of(parts, values).is_prefix_of(message_of(parts + added, values))

  if not added.is_empty() { parts_only_add(parts, added[..added.size - 1], values) }
}
