// The modern letters. Each table is in Unicode's order, since a syllable's code is worked out from
// the positions of its letters. The cases are named by their usual romanization.

part of hangul

// The consonants that can open a block.
pub table Consonant | char: Char {
  g                 | 'ㄱ'
  kk                | 'ㄲ'
  n                 | 'ㄴ'
  d                 | 'ㄷ'
  tt                | 'ㄸ'
  r                 | 'ㄹ'
  m                 | 'ㅁ'
  b                 | 'ㅂ'
  pp                | 'ㅃ'
  s                 | 'ㅅ'
  ss                | 'ㅆ'
  ng                | 'ㅇ'
  j                 | 'ㅈ'
  jj                | 'ㅉ'
  ch                | 'ㅊ'
  k                 | 'ㅋ'
  t                 | 'ㅌ'
  p                 | 'ㅍ'
  h                 | 'ㅎ'
}

pub table Vowel | char: Char {
  a             | 'ㅏ'
  ae            | 'ㅐ'
  ya            | 'ㅑ'
  yae           | 'ㅒ'
  eo            | 'ㅓ'
  e             | 'ㅔ'
  yeo           | 'ㅕ'
  ye            | 'ㅖ'
  o             | 'ㅗ'
  wa            | 'ㅘ'
  wae           | 'ㅙ'
  oe            | 'ㅚ'
  yo            | 'ㅛ'
  u             | 'ㅜ'
  wo            | 'ㅝ'
  we            | 'ㅞ'
  wi            | 'ㅟ'
  yu            | 'ㅠ'
  eu            | 'ㅡ'
  ui            | 'ㅢ'
  i             | 'ㅣ'
}

// What can close a block: any consonant but ㄸ, ㅃ and ㅉ, or one of eleven compounds of two.
pub table Final | char: Char | first: Consonant | second: Consonant? {
  g             | 'ㄱ'       | :g               | none
  kk            | 'ㄲ'       | :kk              | none
  gs            | 'ㄳ'       | :g               | :s
  n             | 'ㄴ'       | :n               | none
  nj            | 'ㄵ'       | :n               | :j
  nh            | 'ㄶ'       | :n               | :h
  d             | 'ㄷ'       | :d               | none
  r             | 'ㄹ'       | :r               | none
  rg            | 'ㄺ'       | :r               | :g
  rm            | 'ㄻ'       | :r               | :m
  rb            | 'ㄼ'       | :r               | :b
  rs            | 'ㄽ'       | :r               | :s
  rt            | 'ㄾ'       | :r               | :t
  rp            | 'ㄿ'       | :r               | :p
  rh            | 'ㅀ'       | :r               | :h
  m             | 'ㅁ'       | :m               | none
  b             | 'ㅂ'       | :b               | none
  bs            | 'ㅄ'       | :b               | :s
  s             | 'ㅅ'       | :s               | none
  ss            | 'ㅆ'       | :ss              | none
  ng            | 'ㅇ'       | :ng              | none
  j             | 'ㅈ'       | :j               | none
  ch            | 'ㅊ'       | :ch              | none
  k             | 'ㅋ'       | :k               | none
  t             | 'ㅌ'       | :t               | none
  p             | 'ㅍ'       | :p               | none
  h             | 'ㅎ'       | :h               | none
}

// Returns the two keys that a compound vowel is typed with, or none if it has a key of its own.
table halves(vowel: Vowel) -> (Vowel, Vowel)? {
  :wa  => (:o, :a)
  :wae => (:o, :ae)
  :oe  => (:o, :i)
  :wo  => (:u, :eo)
  :we  => (:u, :e)
  :wi  => (:u, :i)
  :ui  => (:eu, :i)
  else => none
}

// Returns the compound vowel that these two keys type, if there is one.
table compound_vowel(first: Vowel, second: Vowel) -> Vowel? {
  :o  | :a  => :wa
  :o  | :ae => :wae
  :o  | :i  => :oe
  :u  | :eo => :wo
  :u  | :e  => :we
  :u  | :i  => :wi
  :eu | :i  => :ui
  _   | _   => none
}

// Returns the final that one key or two keys type, if there is one. Typing ㄱ twice doesn't make
// ㄲ, or 각 followed by 가 couldn't be told from 가 followed by 까.
fn Final.typed_as(first: Consonant, second: Consonant?) -> Final? {
  try Final.all.first_where(final => final.first == first and final.second == second)
}

// Unicode has each letter twice over: once to stand alone, as a keyboard types it, and once as a
// "conjoining jamo", which spells part of a block in decomposed (NFD) text. These accept both.

fn Consonant.of(char: Char) -> Consonant? {
  match char {
    '\u{1100}'..='\u{1112}' => Consonant.all[Int(char) - 0x1100]
    'ㄱ'..='ㅎ' => try Consonant.all.first_where(consonant => consonant.char == char)
    else => none
  }
}

fn Vowel.of(char: Char) -> Vowel? {
  match char {
    '\u{1161}'..='\u{1175}' => Vowel.all[Int(char) - 0x1161]
    'ㅏ'..='ㅣ' => Vowel.all[Int(char) - 0x314f]
    else => none
  }
}

fn Final.of(char: Char) -> Final? {
  match char {
    '\u{11a8}'..='\u{11c2}' => Final.all[Int(char) - 0x11a8]
    'ㄱ'..='ㅎ' => try Final.all.first_where(final => final.char == char)
    else => none
  }
}
