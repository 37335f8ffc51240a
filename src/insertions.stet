// Tells which parts of a message came from its values, and which from its template.

part of hangul

// Where one insertion of a value starts and ends in a message, in bytes.
type Insertion { start: Int, end: Int }

// Each insertion ends before the next starts, so they can be searched by halves.
spec fn follow_one_another(insertions: [Insertion]) -> Bool {
  every later in 0..insertions.size {
    insertions[later].start <= insertions[later].end
      and every earlier in 0..later { insertions[earlier].end <= insertions[later].start }
  }
}

// Returns the index of the insertion that holds a byte, or none if the template wrote it.
fn insertion_at(insertions: [Insertion], at: Size) -> Int? {
  proved require follow_one_another(insertions)
  claim if result is some(index) { 0 <= index < insertions.size }
  claim every index in 0..insertions.size { holds(insertions[index], at) == (result == index) }

  index = insertions.partition_point(insertion => insertion.end <= at)
  next = try insertions.get(index)
  if next.start <= at { index } else { none }
}

// Takes the message up to a mark. Returns true if the template wrote the mark.
fn is_in_template(before: Str, insertions: [Insertion]) -> Bool {
  proved require follow_one_another(insertions)
  claim result == is_from_template(chars_of(before), insertions)

  proof text_encodes(before)
  insertion_at(insertions, before.size) is none
}

// Takes the message up to each of two marks. Returns true if both come from one insertion of a
// value, or both from the template.
fn have_one_source(to_opening: Str, to_closing: Str, insertions: [Insertion]) -> Bool {
  proved require follow_one_another(insertions)
  claim result == not is_split(chars_of(to_opening), chars_of(to_closing), insertions)

  proof text_encodes(to_opening)
  insertion_at(insertions, to_opening.size) == insertion_at(insertions, to_closing.size)
}

// Takes the message up to a mark. Returns true if a value wrote the mark, and nothing that can be
// seen before it.
fn starts_a_value(before: Str, insertions: [Insertion]) -> Bool {
  proved require follow_one_another(insertions)
  claim result == is_first_in_value(chars_of(before), insertions)

  proof text_encodes(before)
  index = insertion_at(insertions, before.size) else return false
  (visible, _) = split_suffix_where(before, is_invisible)
  visible.size <= insertions[index].start
}
