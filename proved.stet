// This file is only here for its proof, and the package's users can't import it. The laws about
// whole texts are in proofs/, since they need the package's private names.
import ./hangul { Syllable }

// No two blocks share a character, so building one and taking it apart gives the same letters.
pub proof fn block_keeps_its_letters(syllable: Syllable) {
  claim Syllable.of(syllable.char()) == syllable
}
