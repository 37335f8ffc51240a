// Times searches of 100,000 names of 20 characters, and of one name of a million, in each shape
// that makes a match start often or go far.
import hangul
import unicode

// Each name is `part` repeated and then `end`. If `is_found`, the query finds every such name.
data Shape { query: Text, part: Text, end: Text, is_found: Bool }

fn shapes() -> List<Shape> {
  almost = "{"ㄱ".repeat(19)}ㅎ"
  both_far = "{"ㄱ".repeat(19)}g"
  keycap = "1\u{fe0f}\u{20e3}"
  coder = "👩🏽\u{200d}💻"
  [
    Shape { query: "", part: "괇", end: "괇", is_found: true },
    Shape { query: "ㄱ", part: "괇", end: "괇", is_found: true },
    Shape { query: "괇괇괇괇", part: "괇", end: "괇", is_found: true },
    Shape { query: "ㄱ".repeat(20), part: "괇", end: "괇", is_found: true },
    Shape { query: almost, part: "괇", end: "괇", is_found: false },
    Shape { query: almost, part: "괇", end: "흫", is_found: true },
    Shape { query: almost, part: unicode.nfd("괇"), end: unicode.nfd("흫"), is_found: true },
    Shape { query: "ㅎ".repeat(20), part: "ㅎ", end: "ㅎ", is_found: true },
    Shape { query: "ㅄ".repeat(10), part: "ㅄ", end: "ㅄ", is_found: true },
    Shape { query: "{"a".repeat(19)}b", part: "A", end: "B", is_found: true },
    Shape { query: "🙂".repeat(20), part: "🙂", end: "🙂", is_found: true },
    Shape { query: "·", part: "·", end: "·", is_found: true },
    Shape { query: "ㄱ", part: "\u{3000}", end: "가", is_found: true },
    Shape { query: "ㄱ", part: "\u{200b}", end: "가", is_found: true },
    Shape { query: "ㄱ", part: "가\u{200b}\u{2069}", end: "가", is_found: true },
    Shape { query: "🇰🇷".repeat(10), part: "🇰🇷", end: "🇰🇷", is_found: true },
    Shape { query: "🇷🇰", part: "🇰🇷", end: "🇰🇷", is_found: false },
    Shape { query: "1\u{20e3}".repeat(10), part: keycap, end: keycap, is_found: true },
    Shape { query: coder.repeat(6), part: coder, end: coder, is_found: true },
    Shape { query: almost, part: "괇", end: "❤\u{fe0f}", is_found: false },

    // A full match that starts a word ends the search of a name, so these go far and then miss.
    Shape { query: "{"ㅄ".repeat(9)}ㅎ", part: "ㅄ", end: "ㅄ", is_found: false },
    Shape { query: "{"🙂".repeat(19)}👩", part: "🙂", end: "🙂", is_found: false },
    Shape { query: "{"🇰🇷".repeat(9)}🇺🇸", part: "🇰🇷", end: "🇰🇷", is_found: false },
    Shape { query: "{"1\u{20e3}".repeat(9)}2", part: keycap, end: keycap, is_found: false },
    Shape { query: "{coder.repeat(6)}🙂", part: coder, end: coder, is_found: false },

    // These names are each one emoji.
    Shape { query: "👩".repeat(20), part: "👩\u{200d}", end: "👩", is_found: true },
    Shape { query: "🏽", part: "🏽", end: "🏽", is_found: true },

    // These need the second try. With just one English key, both tries go far.
    Shape { query: "rhkfq".repeat(4), part: "괇", end: "괇", is_found: true },
    Shape { query: "{"r".repeat(19)}g", part: "괇", end: "흫", is_found: true },
    Shape { query: both_far, part: "괇", end: "괇", is_found: false },
    Shape { query: both_far, part: unicode.nfd("괇"), end: unicode.nfd("흫"), is_found: true },
    Shape { query: both_far, part: "ㄱ", end: "ㅎ", is_found: true },
    Shape { query: "{"a".repeat(19)}b", part: "A", end: "A", is_found: false },
  ]
}

fn main() -> u8 {
  var code: u8 = 0
  for shape in shapes() {
    for (count, size) in [(100_000, 20), (1, 1_000_000)] {
      names = List.filled(count, "{shape.part.repeat(size - 1)}{shape.end}")
      began = Clock.monotonic()
      hits = hangul.search(shape.query, names)
      between = Clock.monotonic()
      alone = hangul.highlight(shape.query, names[0])
      took = max(between - began, Clock.monotonic() - between)
      Console.print("{shape}, {count} of {size}: {took}")

      expected = if shape.is_found { count } else { 0 }
      if hits.size != expected or hits.first()?.highlight != alone or took > 1s { code = 1 }
    }
  }

  code
}
