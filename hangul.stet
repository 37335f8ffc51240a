// Assembles Korean letters into syllable blocks, takes them apart again, picks the particle form
// that suits the word before it, and searches names as a query is typed.

pub module

part src/text, src/kinds
part src/letters, src/syllables, src/decomposing, src/composing, src/initials
part src/endings, src/marks, src/brackets, src/numbers, src/particles
part src/templates, src/insertions
part src/emoji, src/characters, src/matching, src/ranking
part src/keyboard, src/queries, src/searching
part proofs/text, proofs/kinds, proofs/typing
part proofs/sounds, proofs/brackets, proofs/numbers, proofs/particles
part proofs/messages, proofs/filling, proofs/values, proofs/inert
part proofs/cuts, proofs/finding, proofs/retrying

must not panic
