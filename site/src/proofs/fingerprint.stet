part of fingerprint

// Where letters add up, so do their fingerprints.
pub proof fn weights_add_up(word: [u8], left: [u8], right: [u8], sandbar: [u8]) {
  require adds_up(word, left, right, sandbar)
  claim weight_of(word + sandbar) == weight_of(left) + weight_of(right)

  permutation_sum(word + sandbar, left + right, letter => Int(weights[letter]))
}

// A choice of letters either leaves out the last one, or is that one and a choice of the others.
proof fn takes_or_leaves_last(part: [u8], letters: [u8], count: Int) {
  require 0 < count <= letters.size and is_within(part, letters[..count])
  claim is_within(part, letters[..count - 1]) or any rest: List<u8> {
    rest.size == part.size - 1
      and is_within(rest, letters[..count - 1])
      and weight_of(part) == weight_of(rest) + weights[letters[count - 1]]
  }

  if part.find(letters[count - 1]) is some(at) {
    sum_without(part, at, letter => Int(weights[letter]))
  }
}
