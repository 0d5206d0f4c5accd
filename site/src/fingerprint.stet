// A number for a set of letters, whatever their order. Fingerprints add up as the letters do, so
// the words that could meet to make another can be looked up. Different letters may share one.
import random
import ./letters { adds_up, is_within, sizes_follow_counts }

part proofs/fingerprint

// These are small enough that a browser keeps any word's total in its quickest kind of number.
const weights = draw_weights(1 << 26)

fn draw_weights(limit: Int) -> [u32; 256] {
  var drawn = [u32(0); 256], rng = random.new(1)
  for edit weight in drawn { weight = u32(rng.below(limit)) }
  drawn
}

pub spec fn weight_of(letters: [u8]) -> Int { letters.sum(letter => Int(weights[letter])) }

pub fn fingerprint(letters: [u8]) -> Int {
  claim result == weight_of(letters)

  letters.sum(letter => Int(weights[letter]))
}

// Returns the fingerprint of every choice of `size` of the letters.
pub fn of_parts(letters: [u8], size: Size) -> List<Int> {
  claim every part: List<u8> {
    if part.size == size and is_within(part, letters) { result.has(weight_of(part)) }
  }

  var found = List<Int>()
  add_parts(edit found, letters, letters.size, size, 0)
  found
}

// Adds `taken` plus the fingerprint of each choice of `size` from the first `count` letters.
fn add_parts(edit found: List<Int>, letters: [u8], count: Size, size: Size, taken: Int) {
  require count <= letters.size
  claim every print in old found { found.has(print) }
  claim every part: List<u8> {
    if part.size == size and is_within(part, letters[..count]) {
      found.has(taken + weight_of(part))
    }
  }

  if size == 0 {
    found.push(taken)
  } else if size <= count {
    add_parts(edit found, letters, count - 1, size - 1, taken + Int(weights[letters[count - 1]]))
    add_parts(edit found, letters, count - 1, size, taken)
  }

  prove every part: List<u8> {
    if part.size == size and is_within(part, letters[..count]) {
      found.has(taken + weight_of(part))
    }
  } by {
    sizes_follow_counts(part, letters[..count])
    if size > 0 { takes_or_leaves_last(part, letters, count) }
  }
}
