// Assembles typed letters into blocks, as the standard two-set keyboard does.

part of hangul

// Returns the text that typing these letters would show, so "ㅎㅏㄴㄱㅡㄹ" becomes "한글". A letter
// that fits no block stands alone, and anything that isn't modern Hangul is kept and ends the
// block.
//
// A block or a compound letter in the input counts as the keys that type it. So you can add a key
// to an earlier result: "값ㅣ" becomes "갑시".
pub fn compose(letters: Str) -> Text {
  claim terminates
  claim chars_of(result) == typed(keys_for(chars_of(letters))).map(block => block.char())

  keys = keys_of(letters)
  var blocks = List<Block>()
  for at, key in keys {
    invariant blocks == typed(keys[..at])

    press(edit blocks, key)
  }

  text_of(blocks.map(block => block.char()))
}

// One character of the text that's being typed.
type Block = consonant(Consonant) | vowel(Vowel) | syllable(Syllable) | other(Char)

fn Block.char(self) -> Char {
  match self {
    :consonant(consonant) => consonant.char
    :vowel(vowel) => vowel.char
    :syllable(syllable) => syllable.char()
    :other(char) => char
  }
}

// Only the last block is open, so a key never changes an earlier one.
fn press(edit blocks: List<Block>, key: Keystroke) {
  claim blocks == pressed(old blocks, key)

  open = blocks.pop() else {
    blocks.push(alone(key))
    return
  }

  (changed, started) = open.after(key)
  blocks.push(changed)
  if started is some(next) { blocks.push(next) }
}

fn alone(key: Keystroke) -> Block {
  match key {
    :consonant(consonant) => :consonant(consonant)
    :vowel(vowel) => :vowel(vowel)
    :other(char) => :other(char)
  }
}

// Returns what a key makes of this block, and the new block that it starts, if any.
fn Block.after(self, key: Keystroke) -> (Block, Block?) {
  if self is :syllable(syllable) and syllable.final is some(final) and key is :vowel(vowel) {
    (kept, initial) = final.without_last()
    return (:syllable(Syllable { ..syllable, final: kept }), :syllable(Syllable { initial, vowel }))
  }

  if @joined_with(key) is some(joined) { (joined, none) } else { (self, alone(key)) }
}

// Returns this block with the key added, or none if there's no place for it. Two lone consonants
// never join, so that an initial-consonant key such as ㅂㅅ can be typed.
fn Block.joined_with(self, key: Keystroke) -> Block? {
  match (self, key) {
    (:consonant(initial), :vowel(vowel)) => :syllable(Syllable { initial, vowel })
    (:vowel(first), :vowel(second)) => :vowel(try compound_vowel(first, second))
    (:syllable(syllable), :vowel(second)) if syllable.final is none =>
      :syllable(Syllable { ..syllable, vowel: try compound_vowel(syllable.vowel, second) })
    (:syllable(syllable), :consonant(consonant)) =>
      :syllable(Syllable { ..syllable, final: try extended(syllable.final, consonant) })
    else => none
  }
}

// Returns the final that a consonant starts or completes, or none if it can do neither.
fn extended(so_far: Final?, consonant: Consonant) -> Final? {
  final = so_far else return Final.typed_as(consonant, none)
  if final.second is none { Final.typed_as(final.first, consonant) } else { none }
}

// Returns what's left of a final when its last consonant moves on, and that consonant.
fn Final.without_last(self) -> (Final?, Consonant) {
  if @second is some(second) { (Final.typed_as(@first, none), second) } else { (none, @first) }
}
