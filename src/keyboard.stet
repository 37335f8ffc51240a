// Which Korean letter shares a key with each letter from A to Z.

part of hangul

// Returns the letter on the same key of the standard two-set keyboard. Shift only changes seven
// keys, and anything but A to Z stays as it is.
fn on_korean_keyboard(char: Char) -> Char {
  claim if char is 'a'..='z' | 'A'..='Z' { result is 'ㄱ'..='ㅣ' } else { result == char }

  match char {
    'q' => 'ㅂ'
    'Q' => 'ㅃ'
    'w' => 'ㅈ'
    'W' => 'ㅉ'
    'e' => 'ㄷ'
    'E' => 'ㄸ'
    'r' => 'ㄱ'
    'R' => 'ㄲ'
    't' => 'ㅅ'
    'T' => 'ㅆ'
    'y' | 'Y' => 'ㅛ'
    'u' | 'U' => 'ㅕ'
    'i' | 'I' => 'ㅑ'
    'o' => 'ㅐ'
    'O' => 'ㅒ'
    'p' => 'ㅔ'
    'P' => 'ㅖ'
    'a' | 'A' => 'ㅁ'
    's' | 'S' => 'ㄴ'
    'd' | 'D' => 'ㅇ'
    'f' | 'F' => 'ㄹ'
    'g' | 'G' => 'ㅎ'
    'h' | 'H' => 'ㅗ'
    'j' | 'J' => 'ㅓ'
    'k' | 'K' => 'ㅏ'
    'l' | 'L' => 'ㅣ'
    'z' | 'Z' => 'ㅋ'
    'x' | 'X' => 'ㅌ'
    'c' | 'C' => 'ㅊ'
    'v' | 'V' => 'ㅍ'
    'b' | 'B' => 'ㅠ'
    'n' | 'N' => 'ㅜ'
    'm' | 'M' => 'ㅡ'
    else => char
  }
}
