# hangul
A Stet package that assembles Korean letters into syllable blocks, takes them apart again, and picks
the particle form that suits the word before it.
