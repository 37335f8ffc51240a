// Times words and values of a million characters, in each shape that makes the package look back.
import hangul

const size = 1_000_000

// Each is a start, a part that's repeated, and an end.
const shapes: List<(Str, Str, Str)> = [
  ("", "책", ""),
  ("", "]", ""),
  ("[책", "]", ""),
  ("[책", "]()", ""),
  ("[책", "]( [)", ""),
  ("[책", "]\u{2069}”", ""),
  ("", "[", "책]]"),
  ("", "(\"[", "책]"),
  ("", " [", "책"),
  ("", "\u{2068}", "!"),
  ("책", "!\u{200b}\u{200b}", ""),
  ("책", "()", ""),
  ("책(", "a", ")"),
  ("", ")", ""),
  ("책", "\"", ""),
  ("책", "'\"’”", ""),
  ("책", ".\u{2069}", ""),
  ("책", "\u{e0100}", ""),
  ("", "1", ""),
  ("1", ",0", ""),
  ("A", " ", "3"),
  ("A", ": \u{3000}", "3"),
  ("A", "\u{301}", " 3"),
  ("A ", "-\u{2068}", "3"),
]

fn main() -> u8 {
  var code: u8 = 0
  for (start, part, end) in shapes {
    word = "{start}{part.repeat(size / part.char_count())}{end}"
    began = Clock.monotonic()
    attached = hangul.attach(word, :i_ga)
    between = Clock.monotonic()
    filled = hangul.fill(`{a}{이/가}`, [("a", word)])
    after = Clock.monotonic()

    // The template's marks have to look back across both values.
    wrapped = hangul.fill(`책[{a}{a}]]"{이/가}`, [("a", word)])
    took = max(max(between - began, after - between), Clock.monotonic() - after)
    Console.print("{(start, part, end)}: {took}")
    if filled != attached or not wrapped.ends_with("이(가)") or took > 1s { code = 1 }
  }

  code
}
