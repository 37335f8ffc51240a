// Laws that relate several of the package's calls. This file is only here for its proofs, and the
// package's users can't import it.
import ./hangul { Syllable }

// No two blocks share a character, so building one and taking it apart gives the same letters.
pub proof fn block_keeps_its_letters(syllable: Syllable) {
  claim Syllable.of(syllable.char()) == syllable
}
