// Relates what the code does to a number's bytes to what proofs/sounds.stet says of its characters.

part of hangul

proof fn commas_are_dropped(number: Str, digits: Str) {
  require every char in chars_of(number) { Int(char) < 128 }
  require digits == number.bytes.replace(",", "")
  claim digits.bytes.map(byte => Char(byte)) == chars_of(number).filter(char => char != ',')

  ascii_is_its_bytes(number)
  replacing_commas_filters(number)
}

proof fn replacing_commas_filters(bytes: [u8]) {
  claim bytes.replace(",", "") == bytes.filter(byte => byte != ',')

  if bytes.find_bytes(",") is some(at) {
    replacing_commas_filters(bytes[at + 1..])
    prove bytes == bytes[..at] + [','] + bytes[at + 1..]
  }
}

proof fn points_are_counted(bytes: [u8]) {
  claim bytes.count_occurrences(".") == bytes.count(byte => byte == '.')

  if bytes.find_bytes(".") is some(at) { points_are_counted(bytes[at + 1..]) }
}
