// Tries every short way to put parentheses in a template and its values, against a plain model.

import /hangul { Particle, fill }

// Keeps a second copy of the message for `after` to read. There, a ) is doubled if the parenthesis
// before it came from somewhere else, since no word's sound is read past two in a row.
type Model { message: Text = "", to_read: Text = "", last_source: Int? = none }

const from_template = -1

fn Model.add(edit self, text: Str, source: Int) {
  @message.add(text)
  for char in text.chars {
    @to_read.push_char(char)
    if char == ')' and @last_source != source { @to_read.add(")") }
    if char is '(' | ')' { @last_source = source }
  }
}

fn model_message(template: [Text], a: Str, b: Str) -> Text {
  var model = Model {}
  for at, piece in template {
    match piece {
      `{a}` => model.add(a, at)
      `{b}` => model.add(b, at)
      `{이/가}` => model.add(copy Particle.i_ga.after(model.to_read), from_template)
      `{으로/로}` => model.add(copy Particle.euro_ro.after(model.to_read), from_template)
      else => model.add(piece, from_template)
    }
  }

  model.message
}

const pieces: List<Text> = [`{a}`, `{b}`, `{이/가}`, `{으로/로}`, "(", ")", "책"]

test "every template of up to five pieces matches the model, whatever parentheses its values have" {
  (a, b) = each(("소(", "소)"), (")소(", ""), ("(소)", "소"), ("(", "길(a)"), ("2)", "Tom"))
  for size in 0..=4 {
    for number in 0..pieces.size.pow(size) {
      var chosen =
        List.filled_by(size, place => pieces[number / pieces.size.pow(place) % pieces.size])
      chosen.push(`{이/가}`)
      expect (chosen, fill(chosen.join(""), [("a", a), ("b", b)]))
        == (chosen, model_message(chosen, a, b))
    }
  }
}

type Choices = List<u8> where it.size <= 12

const symbols: List<Text> = ["(", ")", "(a)", "소", "길", "2", "[", "]", "’", " ", "\u{2069}"]

fn pick(choices: Choices, all: [Text]) -> List<Text> {
  choices.map(choice => all[Int(choice) % all.size])
}

test "a longer message matches the model" (template: Choices, first: Choices, second: Choices) {
  chosen = pick(template, pieces)
  (a, b) = (pick(first, symbols).join(""), pick(second, symbols).join(""))
  expect fill(chosen.join(""), [("a", a), ("b", b)]) == model_message(chosen, a, b)
}

// This doesn't go by the rule, but by whom the particle is meant for.
test "no nickname gets the particle of another word" {
  (name, other) = each(("민준", "지우"), ("지우", "민준"))
  for ornament in ["", ")", ":)", "(", "(:", ")(", "))", "((", "())", "(()", "(^^)", "^^)!"] {
    values = [("name", name), ("nickname", "{name}{ornament}"), ("team", "{other}{ornament}")]
    for template in ["{other}(\{nickname}", `{team}{nickname}`, `{name}({team})`] {
      written = fill(template, values)
      message = fill(template + `{이/가}`, values)
      expect message == written + Particle.i_ga.after(name) or message == written + "이(가)"
    }
  }
}
