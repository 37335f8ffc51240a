import unicode
import ./helpers { chars_where }
import ./search_helpers { listed, shown, with_bars }

const england = "🏴\u{e0067}\u{e0062}\u{e0065}\u{e006e}\u{e0067}\u{e007f}"
const scotland = "🏴\u{e0067}\u{e0062}\u{e0073}\u{e0063}\u{e0074}\u{e007f}"

test "the tags of a regional flag have to match" {
  expect listed(england, [scotland, "🏴", england]) == [(2, "|{england}|")]
}

test "an emoji is matched whole, even by just its first keys" {
  expect shown("❤", "민준❤\u{fe0f}") == "민준|❤\u{fe0f}|"
  expect shown("❤\u{fe0f}", "❤") == "|❤|"
  expect shown(each("👩", "👩💻"), "👩\u{200d}💻") == "|👩\u{200d}💻|"
  expect shown("1", "1\u{fe0f}\u{20e3}번") == "|1\u{fe0f}\u{20e3}|번"
  expect shown("🇰", "🇰🇷🇺🇸") == "|🇰🇷|🇺🇸"
  expect shown("🏴", england) == "|{england}|"
}

test "a match doesn't start inside an emoji" {
  expect shown("💻", "👩\u{200d}💻") is none
  expect shown("🏽", "👍🏽") is none
  expect shown("🇷🇺", "🇰🇷🇺🇸") is none
  expect shown("🇺🇸", "🇰🇷🇺🇸") == "🇰🇷|🇺🇸|"
}

test "only a match's last emoji may take just its first keys, and then the match isn't full" {
  expect listed("👍", ["👍🏽", "좋아👍"]) == [(1, "좋아|👍|"), (0, "|👍🏽|")]
  expect listed("❤", ["❤\u{fe0f}", "좋아❤"]) == [(0, "|❤\u{fe0f}|"), (1, "좋아|❤|")]
  expect shown("👍좋", "👍🏽좋아") is none
  expect shown("1번", "1\u{fe0f}\u{20e3}번") is none
}

test "an emoji takes the marks after it, but a letter or a plain digit doesn't" {
  expect shown("👍", "👍\u{301}\u{200d}\u{200b}") == "|👍\u{301}\u{200d}|\u{200b}"
  expect shown("#", "#\u{20e3}") == "|#\u{20e3}|"
  expect shown("1", "1\u{301}") == "|1|\u{301}"
  expect shown("가", "가\u{fe0f}") == "|가|\u{fe0f}"
  expect shown("💻", "가\u{200d}💻") == "가\u{200d}|💻|"
}

// In Devanagari, U+094D joins two consonants into one grapheme, even across a skin tone.
test "an emoji runs to the end of a grapheme that started before it" {
  expect shown("🏽", "क\u{94d}🏽क") == "क\u{94d}|🏽क|"
  expect shown("🏽", "🏽क") == "|🏽|क"
}

const whole_emoji: List<Text> = [
  "🙂",
  "❤\u{fe0f}",
  "©\u{fe0f}",
  "👍🏽",
  "👩🏽\u{200d}💻",
  "👨\u{200d}👩\u{200d}👧",
  "🏳\u{fe0f}\u{200d}🌈",
  "🇰🇷",
  "🇷🇺",
  "🇺🇸",
  england,
  "1\u{fe0f}\u{20e3}",
  "*\u{20e3}",
]

// This doesn't go by Unicode's rules, but by the emoji that the name was written with.
test "no part of a name, used as a query, cuts one of its emoji" {
  first = each(whole_emoji)
  for second in whole_emoji {
    for between in ["", "고", "1", " ", "\u{200b}"] {
      name = first + between + second
      cuts = [0, first.size, first.size + between.size, name.size]
      chars = name.char_list()
      for start in 0..chars.size {
        for end in start + 1..=chars.size {
          pieces = highlight(Text.from_chars(chars[start..end]), name) else continue
          is_clean = cuts.has(pieces.before.size) and cuts.has(name.size - pieces.after.size)
          expect (with_bars(pieces), is_clean) == (with_bars(pieces), true)
        }
      }
    }
  }
}

test "every emoji is matched with its variation selector, and no other character is" {
  ranges = ["Emoji", "Extended_Pictographic"].flat_map(name => {
    unicode.property_ranges(name) else panic("this is one of Unicode's properties")
  })

  var emoji = Set<Int>()
  for range in ranges.chunks(2) {
    for code in range[0]..=range[1] { emoji.add(code) }
  }

  expect chars_where(char => highlight("{char}", "{char}\u{fe0f}")?.after == "")
    == chars_where(char => emoji.has(Int(char)))
}
