// The modern letters. Each table is in Unicode's order, since a syllable's code is worked out from
// the positions of its letters. The cases are named by their usual romanization.

part of hangul

// The consonants that can open a block.
pub table Consonant | char: Char {
  g                 | 'ㄱ'
  kk                | 'ㄲ'
  n                 | 'ㄴ'
  d                 | 'ㄷ'
  tt                | 'ㄸ'
  r                 | 'ㄹ'
  m                 | 'ㅁ'
  b                 | 'ㅂ'
  pp                | 'ㅃ'
  s                 | 'ㅅ'
  ss                | 'ㅆ'
  ng                | 'ㅇ'
  j                 | 'ㅈ'
  jj                | 'ㅉ'
  ch                | 'ㅊ'
  k                 | 'ㅋ'
  t                 | 'ㅌ'
  p                 | 'ㅍ'
  h                 | 'ㅎ'
}

pub table Vowel | char: Char {
  a             | 'ㅏ'
  ae            | 'ㅐ'
  ya            | 'ㅑ'
  yae           | 'ㅒ'
  eo            | 'ㅓ'
  e             | 'ㅔ'
  yeo           | 'ㅕ'
  ye            | 'ㅖ'
  o             | 'ㅗ'
  wa            | 'ㅘ'
  wae           | 'ㅙ'
  oe            | 'ㅚ'
  yo            | 'ㅛ'
  u             | 'ㅜ'
  wo            | 'ㅝ'
  we            | 'ㅞ'
  wi            | 'ㅟ'
  yu            | 'ㅠ'
  eu            | 'ㅡ'
  ui            | 'ㅢ'
  i             | 'ㅣ'
}

// What can close a block: any consonant but ㄸ, ㅃ and ㅉ, or one of eleven compounds of two.
pub table Final | char: Char | first: Consonant | second: Consonant? {
  g             | 'ㄱ'       | :g               | none
  kk            | 'ㄲ'       | :kk              | none
  gs            | 'ㄳ'       | :g               | :s
  n             | 'ㄴ'       | :n               | none
  nj            | 'ㄵ'       | :n               | :j
  nh            | 'ㄶ'       | :n               | :h
  d             | 'ㄷ'       | :d               | none
  r             | 'ㄹ'       | :r               | none
  rg            | 'ㄺ'       | :r               | :g
  rm            | 'ㄻ'       | :r               | :m
  rb            | 'ㄼ'       | :r               | :b
  rs            | 'ㄽ'       | :r               | :s
  rt            | 'ㄾ'       | :r               | :t
  rp            | 'ㄿ'       | :r               | :p
  rh            | 'ㅀ'       | :r               | :h
  m             | 'ㅁ'       | :m               | none
  b             | 'ㅂ'       | :b               | none
  bs            | 'ㅄ'       | :b               | :s
  s             | 'ㅅ'       | :s               | none
  ss            | 'ㅆ'       | :ss              | none
  ng            | 'ㅇ'       | :ng              | none
  j             | 'ㅈ'       | :j               | none
  ch            | 'ㅊ'       | :ch              | none
  k             | 'ㅋ'       | :k               | none
  t             | 'ㅌ'       | :t               | none
  p             | 'ㅍ'       | :p               | none
  h             | 'ㅎ'       | :h               | none
}
