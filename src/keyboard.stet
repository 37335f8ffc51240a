// Reads a query as if the keyboard had been in Korean.

part of hangul

// The keys of a query, read both ways. `in_korean` is none if it has no letter from A to Z, since a
// second try would then only repeat the first.
type Query { as_typed: List<Keystroke>, in_korean: List<Keystroke>? }
  claim if @in_korean is some(keys) { not keys.is_empty() }

fn Query.of(text: Str) -> Query {
  claim result.as_typed == first_try(text)
  claim result.retried() == second_try(text)

  chars = text.char_list()
  korean = chars.map(on_korean_keyboard)
  proof keys_are_switched(chars)
  proof changed_query_has_keys(chars)
  Query {
    as_typed: search_keys(chars),
    in_korean: if korean == chars { none } else { search_keys(korean) },
  }
}

// Returns the letter on the same key of the standard two-set keyboard. Shift only changes seven
// keys, and anything but A to Z stays as it is.
fn on_korean_keyboard(char: Char) -> Char {
  claim if char is 'a'..='z' | 'A'..='Z' { result is 'ㄱ'..='ㅣ' } else { result == char }

  match char {
    'q' => 'ㅂ'
    'Q' => 'ㅃ'
    'w' => 'ㅈ'
    'W' => 'ㅉ'
    'e' => 'ㄷ'
    'E' => 'ㄸ'
    'r' => 'ㄱ'
    'R' => 'ㄲ'
    't' => 'ㅅ'
    'T' => 'ㅆ'
    'y' | 'Y' => 'ㅛ'
    'u' | 'U' => 'ㅕ'
    'i' | 'I' => 'ㅑ'
    'o' => 'ㅐ'
    'O' => 'ㅒ'
    'p' => 'ㅔ'
    'P' => 'ㅖ'
    'a' | 'A' => 'ㅁ'
    's' | 'S' => 'ㄴ'
    'd' | 'D' => 'ㅇ'
    'f' | 'F' => 'ㄹ'
    'g' | 'G' => 'ㅎ'
    'h' | 'H' => 'ㅗ'
    'j' | 'J' => 'ㅓ'
    'k' | 'K' => 'ㅏ'
    'l' | 'L' => 'ㅣ'
    'z' | 'Z' => 'ㅋ'
    'x' | 'X' => 'ㅌ'
    'c' | 'C' => 'ㅊ'
    'v' | 'V' => 'ㅍ'
    'b' | 'B' => 'ㅠ'
    'n' | 'N' => 'ㅜ'
    'm' | 'M' => 'ㅡ'
    else => char
  }
}
