// Finds the emoji in a name, including its flags and keycaps.

part of hangul

import bitset { BitSet }
import unicode

// A digit, a # or a * needs a keycap or an emoji's variation selector after it.
fn starts_emoji(chars: [Char]) -> Bool {
  match chars {
    ['0'..='9' | '#' | '*', '\u{fe0f}' | '\u{20e3}', ..] => true
    ['0'..='9' | '#' | '*', '\u{fe0e}', '\u{20e3}', ..] => true
    [first, ..] => is_picture(first)
    [] => false
  }
}

// Returns where the emoji that begins at `start` ends, which is where its grapheme does.
fn emoji_end(name: [Char], start: Size, edit graphemes: GraphemeReader) -> Size {
  proved require start < name.size and not is_hangul(name[start])
  claim start < result <= name.size and not is_hangul(name[result - 1])

  grapheme_end = graphemes.end_after(start)

  // No grapheme has Hangul after an emoji, but the proof that blocks stay whole can't see that.
  var end = start + 1
  while end < min(grapheme_end, name.size) and not is_hangul(name[end]) { end += 1 }
  end
}

// Reads a name's graphemes from its start, but only as far as it's asked to, so a name without
// emoji needs none. Starting at an emoji wouldn't do, since what's before a skin tone can change
// where its grapheme ends.
type GraphemeReader { unread: unicode.Graphemes, chars_read: Size }
  claim @chars_read + @unread.rest.size <= Size.largest()

fn GraphemeReader.of(name: Str) -> GraphemeReader {
  GraphemeReader { unread: unicode.graphemes(name), chars_read: 0 }
}

// Returns the end of the grapheme that holds a Char, counted in Chars. It never goes back.
fn GraphemeReader.end_after(edit self, at: Size) -> Size {
  while @chars_read <= at {
    decreases @unread.rest.size

    grapheme = @unread.next() else break
    @chars_read += grapheme.char_count()
  }

  @chars_read
}

// A pictograph, half of a flag or a skin tone.
fn is_picture(char: Char) -> Bool {
  not is_hangul(char)
    and (pictographs.has(Int(char))
      or char is '\u{1f1e6}'..='\u{1f1ff}' | '\u{1f3fb}'..='\u{1f3ff}')
}

const pictographs =
  codes_with("Extended_Pictographic") else panic("this is one of Unicode's properties")

// Returns the codes of the characters that have a property, or none if it's unknown.
fn codes_with(property: Str) -> BitSet? {
  bounds = try unicode.property_ranges(property)
  var codes = BitSet.new()
  for range in bounds.chunks(2) {
    [first, last] = range else return none
    for code in first..=last { codes.add(try Size.of(code)) }
  }

  codes
}
