part of letters

// A part is no longer than the letters that spell it, and if it's as long, it uses them all.
pub proof fn sizes_follow_counts(part: [u8], letters: [u8]) {
  claim if is_within(part, letters) { part.size <= letters.size }
  claim if is_within(part, letters) and part.size == letters.size { is_within(letters, part) }
  decreases part.size

  if part.size == 0 or not is_within(part, letters) { return }
  last = part[part.size - 1]
  prove part.count_of(last) > 0
  if letters.find(last) is some(at) {
    sizes_follow_counts(part[..part.size - 1], letters.without(at))
  }
}

proof fn counts_agree(letters: [u8]) {
  claim every letter: u8 {
    letters.count(it => it == letter) == letters.count_of(letter)
  }

  decreases letters.size

  if letters.size > 0 { counts_agree(letters[..letters.size - 1]) }
}
