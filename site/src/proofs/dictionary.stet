part of dictionary

spec fn ends_with_gap(list: Str) -> Bool { list.size > 0 and list[list.size - 1].is_space() }

spec fn has_plain_words(list: Str) -> Bool {
  every byte in list.bytes { byte is 'a'..='z' or byte.is_space() }
}

// The bytes from `start` to `end` have no gap among them, and one on each side, except at the top.
spec fn is_between_gaps(list: [u8], start: Int, end: Int) -> Bool {
  0 <= start <= end < list.size
    and (start == 0 or list[start - 1].is_space())
    and list[end].is_space()
    and every at in start..end { not list[at].is_space() }
}

proof fn is_among_words(list: [u8], start: Int, end: Int) {
  require is_between_gaps(list, start, end)
  claim start == end or list.word_list().has(list[start..end])
  decreases list.size

  if start == end { return }
  first = list.word_start(0)
  past = list.word_end(first + 1)
  if first < start { is_among_words(list[past..], start - past, end - past) }
}
