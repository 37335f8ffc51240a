// Tries every short way to put marks in a template and its values, against a plain model.

import ./helpers { all_lists, all_texts, is_visible, picked }

// One character of a message. A value's source is its position among the template's pieces.
type Written { char: Char, source: Int }

const from_template = -1

fn shown(written: [Written]) -> Text { Text.from_chars(written.map(one => one.char)) }

// A particle is that of the message read as one word, unless that mixes up who wrote what.
fn model_particle(written: [Written], particle: Particle) -> Text {
  if mixes_sources(written) { particle.both } else { particle.after(shown(written)) }
}

const closing_marks = "\"'`’”»」』〉》】]>.!?…~".char_list()
const opening_marks = "\"'`‘“«「『〈《【[<(".char_list()
const quotes_by_kind: List<Text> = [`"`, "'", "“”", "‘’"]

fn mixes_sources(written: [Written]) -> Bool {
  var rest = written, has_split_quotes = false, values_passed = List<Int>()
  while rest.last() is some(last) {
    rest = rest[..rest.size - 1]
    if last.char == ')' {
      at = rest.find_last_where(one => one.char is '(' | ')') else return false
      if rest[at].source != last.source { return true }
      if at > 0 { rest = rest[..at] }
    } else if is_visible(last.char) and not closing_marks.has(last.char) {
      return (has_split_quotes and last.char.is_digit())
        or values_passed.any(source => source != last.source)
    }

    if last == Written { char: ']', source: from_template }
        and rest.find_last_where(one => one == Written { char: '[', source: from_template })
          is some(at)
        and not model_starts_a_word(rest[..at]) {
      return true
    }

    if is_visible(last.char) and last.source != from_template { values_passed.push(last.source) }

    if quotes_by_kind.first_where(kind => kind.chars.has(last.char)) is some(kind)
        and rest.last_where(one => kind.chars.has(one.char))?.source != last.source {
      has_split_quotes = true
    }
  }

  false
}

fn model_starts_a_word(before: [Written]) -> Bool {
  previous = before.last_where(one => is_visible(one.char) and not opening_marks.has(one.char))
    else return true
  previous.char.is_space()
}

fn model_message(template: [Text], a: Str, b: Str) -> Text {
  var written = List<Written>()
  for at, piece in template {
    (text, source): (Text, Int) = match piece {
      `{a}` => (a, at)
      `{b}` => (b, at)
      `{이/가}` => (model_particle(written, :i_ga), from_template)
      `{으로/로}` => (model_particle(written, :euro_ro), from_template)
      else => (piece, from_template)
    }

    written.append(text.chars.map(char => Written { char, source }))
  }

  shown(written)
}

// Tries each template that has up to four of these pieces and then a particle.
fn expect_short_templates_as_modeled(choices: [Text], a: Str, b: Str) {
  for start in all_lists(choices, 4) {
    chosen = start + [`{이/가}`]
    expect (chosen, fill(chosen.join(""), [("a", a), ("b", b)]))
      == (chosen, model_message(chosen, a, b))
  }
}

const pieces: List<Text> = [`{a}`, `{b}`, `{이/가}`, `{으로/로}`, "(", ")", "책"]

test "every template of up to five pieces matches the model, whatever parentheses its values have" {
  (a, b) = each(("소(", "소)"), (")소(", ""), ("(소)", "소"), ("(", "길(a)"), ("2)", "Tom"))
  expect_short_templates_as_modeled(pieces, a, b)
}

test "every template of up to five pieces matches the model, whatever quotes its values have" {
  (open, close) = each((`"`, `"`), ("'", "'"), ("“", "”"), ("‘", "’"))
  (a, b) = each(("{open}소 ", "3{close}"), ("{open}3{close}", "소{close}"), ("{open}2", close))
  expect_short_templates_as_modeled([`{a}`, `{b}`, open, close, "3", " "], a, b)
}

test "every template of up to five pieces matches the model, even if a value has no word" {
  (a, b) = each(("...", "소"), ("~(길)", ""), ("\u{2068}!\u{2069}", "\u{200b}"), ("(길)", "소!"))
  expect_short_templates_as_modeled([`{a}`, `{b}`, `{이/가}`, "(", ")", "책", "!"], a, b)
}

test "every template of up to five pieces matches the model, whatever brackets its values have" {
  (a, b) = each(("소 [길", "소"), (" [길]", "소 "), ("[", "길]"), ("\u{2068}[길]", "소["))
  expect_short_templates_as_modeled([`{a}`, `{b}`, "[", "]", "책", " ", "책[", "( [)"], a, b)
}

type Choices = List<u8> where it.size <= 12

const symbols: List<Text> = ["(", ")", "(a)", "소", "길", "2", "[", "]", "’", " ", "\u{2069}"]
const marks: List<Text> = [`"`, "“", "”", "[", "]", "!", " ", "3"]

test "a longer message matches the model" (template: Choices, first: Choices, second: Choices) {
  chosen = picked(pieces, template)
  (a, b) = (picked(symbols, first).join(""), picked(symbols, second).join(""))
  expect fill(chosen.join(""), [("a", a), ("b", b)]) == model_message(chosen, a, b)
}

test "a longer message with quotes and brackets matches the model" (
  template: Choices,
  first: Choices,
  second: Choices,
) {
  chosen = picked(pieces + marks, template)
  (a, b) = (picked(symbols + marks, first).join(""), picked(symbols + marks, second).join(""))
  expect fill(chosen.join(""), [("a", a), ("b", b)]) == model_message(chosen, a, b)
}

// The rest don't go by the rules, but by whom the particle is meant for.
test "no nickname gets the particle of another word" {
  (name, other) = each(("민준", "지우"), ("지우", "민준"))
  for ornament in ["", ")", ":)", "(", "(:", ")(", "))", "((", "())", "(()", "(^^)", "^^)!"] {
    values = [("name", name), ("nickname", "{name}{ornament}"), ("team", "{other}{ornament}")]
    for template in ["{other}(\{nickname}", `{team}{nickname}`, `{name}({team})`] {
      written = fill(template, values)
      message = fill(template + `{이/가}`, values)
      expect message == written + Particle.i_ga.after(name) or message == written + "이(가)"
    }
  }
}

// 인치 and 피트 both take 를, where 27 takes 을.
test "no quote that's written before a measure gives it its number's particle" {
  mark = each(`"`, "'", "”", "’")
  measure = "27{mark}"
  for earlier in all_texts("\"'“”‘’소 ", 3) {
    values: List<(Str, Str)> = [("other", earlier), ("number", "27"), ("measure", measure)]
    for start in [earlier + `{measure}`, `{other}{measure}`, `{other}{number}` + mark] {
      message = fill(start + `{을/를}`, values)
      expect (message, message.ends_with("를") or message.ends_with("을(를)")) == (message, true)
    }
  }
}

test "a value that can be seen gets the particle that it would alone, or else both forms" {
  other = each("공지", "[공지]", "공지!", "(공지", "3", "책")
  for value in all_texts("소길(.)]\"\u{2069}", 4) {
    if not value.chars.any(is_visible) { continue }
    for start in [other + `{value}`, `{other}{value}`] {
      message = fill(start + `{이/가}`, [("other", other), ("value", value)])
      if message != "{other}{value}이(가)" {
        expect message == "{other}{value}{Particle.i_ga.after(value)}"
      }
    }
  }
}

test "nothing in the template's brackets takes the particle of a name that they touch" {
  (name, other) = each(("민준", "소"), ("지우", "길"))
  for tag in all_texts("{other}[] (\u{2068}", 5) {
    for template in [name + `[{tag}]`, `{name}[{tag}]`, `‘{name}[{tag}]’`, `{name}[{tag}][{tag}]`] {
      values = [("name", name), ("tag", tag[..])]
      written = fill(template, values)
      message = fill(template + `{이/가}`, values)
      expect message == written + Particle.i_ga.after(name) or message == written + "이(가)"
    }
  }
}
