// Rivers as text. A junction has its tributaries in brackets after it, a fixed word is in capitals,
// and a sandbar follows a dash, as in "taper-i(TEA rip)".
import scan
import ./river { Meeting, Pool, River }

// A map has room for this many rows of pools.
pub const most_rows = 4

const alphabet = ascii_set_where(c => c is 'a'..='z' | 'A'..='Z')

// Returns none unless the text describes a true river, since it may have come from a link.
pub fn read(text: Str) -> River? {
  var input = scan.new(text), pools = List<Pool>()
  _ = try read_pool(edit input, edit pools, most_rows)
  if input.remaining() > 0 { return none }
  River.of(pools)
}

// Adds a pool to `pools`, after all those upstream of it, and returns its position.
fn read_pool(edit input: scan.Scanner, edit pools: List<Pool>, rows: Int) -> Size? {
  if rows == 0 { return none }
  word = Text(input.eat_word(alphabet))
  sandbar = if input.eat_token("-") { Text(input.eat_word(alphabet)) } else { "" }
  var meeting: Meeting? = none
  if input.eat_token("(") {
    left = try read_pool(edit input, edit pools, rows - 1)
    right = try read_pool(edit input, edit pools, rows - 1)
    if not input.eat_token(")") { return none }
    meeting = Meeting { left, right, sandbar }
  } else if not sandbar.is_empty() {
    return none
  }

  pools.push(Pool { answer: word.lower_ascii(), is_fixed: word == word.upper_ascii(), meeting })
  pools.size - 1
}

pub fn write(river: River) -> Text { write_pool(river, river.mouth()) }

fn write_pool(river: River, at: Size) -> Text {
  pool = river.pools[at]
  word = if pool.is_fixed { pool.answer.upper_ascii() } else { pool.answer }
  meeting = pool.meeting else return word
  sandbar = if meeting.sandbar.is_empty() { "" } else { "-{meeting.sandbar}" }
  "{word}{sandbar}({write_pool(river, meeting.left)} {write_pool(river, meeting.right)})"
}
