// Rivers as text. A junction has its tributaries in brackets after it, a fixed word is in capitals,
// and a sandbar follows a dash, as in "taper-i(TEA rip)".
import scan
import ./dictionary { words_are_plain }
import ./letters { is_plain }
import ./river { Meeting, Pool, River }

part proofs/notation

// A map has room for this many rows of pools.
pub const most_rows = 4

const alphabet = ascii_set_where(c => c is 'a'..='z' | 'A'..='Z')

// Returns none unless the text describes a true river, since it may have come from a link.
pub fn read(text: Str) -> River? {
  var input = scan.new(text), pools = List<Pool>()
  _ = try read_pool(edit input, edit pools, most_rows)
  if input.remaining() > 0 { return none }
  River.of(pools)
}

// Adds a pool to `pools`, after all those upstream of it, and returns its position.
fn read_pool(edit input: scan.Scanner, edit pools: List<Pool>, rows: Int) -> Size? {
  if rows == 0 { return none }
  word = Text(input.eat_word(alphabet))
  sandbar = if input.eat_token("-") { Text(input.eat_word(alphabet)) } else { "" }
  var meeting: Meeting? = none
  if input.eat_token("(") {
    left = try read_pool(edit input, edit pools, rows - 1)
    right = try read_pool(edit input, edit pools, rows - 1)
    if not input.eat_token(")") { return none }
    meeting = Meeting { left, right, sandbar }
  } else if not sandbar.is_empty() {
    return none
  }

  pools.push(Pool { answer: word.lower_ascii(), is_fixed: word == word.upper_ascii(), meeting })
  pools.size - 1
}

pub fn write(river: River) -> Text {
  claim result.bytes == written(river)

  write_pool(river, river.mouth())
}

pub spec fn written(river: River) -> [u8] { written_pool(river, river.pools.size - 1) }

// Two rivers with the same words, sandbars and fixed pools, from these pools upstream.
pub spec fn is_same_puzzle(river: River, at: Int, other: River, other_at: Int) -> Bool {
  require 0 <= at < river.pools.size and 0 <= other_at < other.pools.size
  decreases at

  (pool, twin) = (river.pools[at], other.pools[other_at])
  if pool.answer != twin.answer or pool.is_fixed != twin.is_fixed { return false }
  meeting = pool.meeting else return twin.meeting is none
  twins = twin.meeting else return false
  meeting.sandbar == twins.sandbar
    and is_same_puzzle(river, meeting.left, other, twins.left)
    and is_same_puzzle(river, meeting.right, other, twins.right)
}

// Progress is filed under a river's notation, so no two puzzles may share one.
pub proof fn notations_differ(river: River, other: River) {
  about written(river), written(other)
  claim if written(river) == written(other) {
    is_same_puzzle(river, river.pools.size - 1, other, other.pools.size - 1)
  }

  if written(river) == written(other) {
    reads_one_way(river, river.pools.size - 1, [], other, other.pools.size - 1, [])
  }
}

fn write_pool(river: River, at: Size) -> Text {
  require at < river.pools.size
  claim result.bytes == written_pool(river, at)

  pool = river.pools[at]
  word = if pool.is_fixed { pool.answer.upper_ascii() } else { pool.answer }
  meeting = pool.meeting else return word
  sandbar = if meeting.sandbar.is_empty() { "" } else { "-{meeting.sandbar}" }
  "{word}{sandbar}({write_pool(river, meeting.left)} {write_pool(river, meeting.right)})"
}
