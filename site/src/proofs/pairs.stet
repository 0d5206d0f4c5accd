part of pairs

pub spec fn WordIndex.holds<Item: Owned + Equal>(self, item: Item) -> Bool {
  any _, items in @filed { items.has(item) }
}

// Looking up this word leads to this item.
pub spec fn WordIndex.finds<Item: Owned + Equal>(self, word: Str, item: Item) -> Bool {
  word.size == @word_size and @filed.get(weight_of(word.bytes)) is some(items) and items.has(item)
}

// Each item is the very word that it's filed under.
pub spec fn is_of_words(index: WordIndex<Text>) -> Bool {
  every word: Text {
    if index.holds(word) { index.finds(word, word) }
  }
}

pub spec fn is_sum(
  word: Str,
  left: Str,
  right: Str,
  sandbar: Str,
  lefts: WordIndex<Text>,
  rights: WordIndex<Text>,
) -> Bool {
  lefts.holds(left) and rights.holds(right) and adds_up(word, left, right, sandbar)
}

// Looking up each part of a word's letters, and the rest of them, finds every way to make it.
proof fn sums_are_among_parts(word: Str, sandbar: Str, size: Int, parts: [Int], total: Int) {
  require total == weight_of(word.bytes + sandbar.bytes)
  require every part: List<u8> {
    if part.size == size and is_within(part, word.bytes + sandbar.bytes) {
      parts.has(weight_of(part))
    }
  }

  claim every left: Text {
    every right: Text {
      if left.size == size and adds_up(word, left, right, sandbar) {
        parts.has(weight_of(left.bytes)) and weight_of(right.bytes) == total - weight_of(left.bytes)
      }
    }
  } by {
    weights_add_up(word, left, right, sandbar)
  }
}

pub spec fn has_all<Item: Owned + Equal>(
  found: [(read Item, read Item)],
  lefts: [Item],
  rights: [Item],
) -> Bool {
  every left in lefts {
    every right in rights { found.has((left, right)) }
  }
}
