part of notation

spec fn written_pool(river: River, at: Int) -> [u8] {
  require 0 <= at < river.pools.size
  decreases at

  pool = river.pools[at]
  meeting = pool.meeting else return written_word(pool)
  written_word(pool)
    + written_bank(meeting)
    + written_pool(river, meeting.left)
    + [' ']
    + written_pool(river, meeting.right)
    + [')']
}

spec fn written_word(pool: Pool) -> [u8] {
  if pool.is_fixed { pool.answer.bytes.upper_ascii() } else { pool.answer.bytes }
}

spec fn written_bank(meeting: Meeting) -> [u8] {
  if meeting.sandbar.size == 0 { ['('] } else { ['-'] + meeting.sandbar.bytes + ['('] }
}

// What may come after a pool and all that's upstream of it.
spec fn follows_pool(rest: [u8]) -> Bool { rest.size == 0 or rest[0] == ' ' or rest[0] == ')' }

spec fn follows_word(rest: [u8]) -> Bool { follows_pool(rest) or rest[0] == '-' or rest[0] == '(' }

// Whatever comes after it, a pool's notation says where it ends and what's in it.
proof fn reads_one_way(
  river: River,
  at: Int,
  rest: [u8],
  other: River,
  other_at: Int,
  other_rest: [u8],
) {
  require 0 <= at < river.pools.size and 0 <= other_at < other.pools.size
  require follows_pool(rest) and follows_pool(other_rest)
  require written_pool(river, at) + rest == written_pool(other, other_at) + other_rest
  claim is_same_puzzle(river, at, other, other_at) and rest == other_rest
  decreases at

  (pool, twin) = (river.pools[at], other.pools[other_at])
  (tail, other_tail) = (after_word(river, at, rest), after_word(other, other_at, other_rest))

  // A word is all letters, so it ends at the first byte that isn't one, and its case shows.
  words_are_plain(pool.answer)
  words_are_plain(twin.answer)
  word_reads_one_way(pool, tail, twin, other_tail)
  if pool.meeting is some(meeting) and twin.meeting is some(twins) {
    (closing, other_closing) = ([')'] + rest, [')'] + other_rest)
    right = [' '] + written_pool(river, meeting.right) + closing
    other_right = [' '] + written_pool(other, twins.right) + other_closing
    bank_reads_one_way(
      meeting,
      written_pool(river, meeting.left) + right,
      twins,
      written_pool(other, twins.left) + other_right,
    )
    reads_one_way(river, meeting.left, right, other, twins.left, other_right)
    reads_one_way(river, meeting.right, closing, other, twins.right, other_closing)
  }
}

// All that comes after a pool's own word, when `rest` follows its notation.
spec fn after_word(river: River, at: Int, rest: [u8]) -> [u8] {
  require 0 <= at < river.pools.size
  claim written_word(river.pools[at]) + result == written_pool(river, at) + rest

  meeting = river.pools[at].meeting else return rest
  written_bank(meeting) + (
    written_pool(river, meeting.left)
      + ([' '] + written_pool(river, meeting.right) + ([')'] + rest))
  )
}

proof fn word_reads_one_way(pool: Pool, rest: [u8], twin: Pool, other_rest: [u8]) {
  require pool.answer.size > 0 and is_plain(pool.answer.bytes) and is_plain(twin.answer.bytes)
  require follows_word(rest) and follows_word(other_rest)
  require written_word(pool) + rest == written_word(twin) + other_rest
  claim pool.answer == twin.answer and pool.is_fixed == twin.is_fixed and rest == other_rest
}

proof fn bank_reads_one_way(meeting: Meeting, rest: [u8], twins: Meeting, other_rest: [u8]) {
  require meeting.sandbar.size <= 1 and twins.sandbar.size <= 1
  require written_bank(meeting) + rest == written_bank(twins) + other_rest
  claim meeting.sandbar == twins.sandbar and rest == other_rest
}
