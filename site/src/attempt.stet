// A river with the player's words in it, and the rule for where the water flows.
import ./dictionary { is_word }
import ./letters { Balance, adds_up, balance, surplus }
import ./river { River }

pub type Attempt { pub readonly river: River, pub readonly words: List<Text> }
  claim @words.size == @river.pools.size
  // Nothing that the player does changes a fixed word, or overfills a pool.
  claim every at, pool in @river.pools {
    if pool.is_fixed { @words[at] == pool.answer }
  }
  claim every at, pool in @river.pools { @words[at].size <= pool.size() }

pub fn Attempt.new(take river: River) -> Attempt {
  claim result.river == river

  // No answer is given away.
  claim every at, pool in river.pools { pool.is_fixed or result.words[at] == "" }

  words = river.pools.map(pool => if pool.is_fixed { copy pool.answer } else { Text("") })
  Attempt { river, words }
}

// Puts a word, or the start of one, in a pool. Returns false if the pool is fixed or too small.
pub fn Attempt.enter(edit self, at: Size, word: Str) -> ignorable Bool {
  require at < @words.size
  claim result == (not @river.pools[at].is_fixed and word.size <= @river.pools[at].size())
  claim @river == old @river
  claim if result { @words[at] == word } else { @words[at] == (old @words)[at] }
  claim every other in 0..@words.size { other == at or @words[other] == (old @words)[other] }

  pool = @river.pools[at]
  if pool.is_fixed or word.size > pool.size() { return false }
  @words[at] = word
  true
}

pub fn Attempt.is_full(self, at: Size) -> Bool {
  require at < @words.size

  @words[at].size == @river.pools[at].size()
}

pub fn Attempt.holds_word(self, at: Size) -> Bool {
  require at < @words.size
  claim result == (@words[at].size == @river.pools[at].answer.size and is_word(@words[at]))

  @is_full(at) and is_word(@words[at])
}

// The pool has a whole, accepted word that isn't a fixed one.
pub fn Attempt.holds_own_word(self, at: Size) -> Bool {
  require at < @words.size

  not @river.pools[at].is_fixed and @holds_word(at)
}

// If the player has a word in this pool, `words` has the same one there.
pub spec fn is_kept(words: [Text], attempt: Attempt, at: Int) -> Bool {
  require 0 <= at < words.size == attempt.words.size

  not attempt.holds_word(at) or words[at] == attempt.words[at]
}

// The number of pools that already have this solution's word.
pub spec fn count_kept(words: [Text], attempt: Attempt) -> Int {
  require words.size == attempt.words.size

  range_list(0, words.size).count(at => words[at] == attempt.words[at])
}

// Compares a junction with its tributaries as they stand, finished or not. A spring has no balance.
pub fn Attempt.balance_at(self, at: Size) -> Balance? {
  require at < @words.size
  claim (result is none) == (@river.pools[at].meeting is none)
  claim if result is some(found) and @river.pools[at].meeting is some(meeting) {
    every letter: u8 {
      extra =
        surplus(letter, @words[at], @words[meeting.left], @words[meeting.right], meeting.sandbar)
      found.left_over.count_of(letter) == max(0, extra)
        and found.missing.count_of(letter) == max(0, -extra)
    }
  }

  meeting = try @river.pools[at].meeting
  balance(@words[at], @words[meeting.left], @words[meeting.right], meeting.sandbar)
}

// The rule of the game. Any built-in word will do, whether or not it's the river's own answer.
pub spec fn flows(attempt: Attempt, at: Int) -> Bool {
  decreases at

  if not 0 <= at < attempt.words.size { return false }
  (pool, word) = (attempt.river.pools[at], attempt.words[at])
  if word.size != pool.size() or not is_word(word) { return false }
  meeting = pool.meeting else return true
  flows(attempt, meeting.left)
    and flows(attempt, meeting.right)
    and adds_up(word, attempt.words[meeting.left], attempt.words[meeting.right], meeting.sandbar)
}

// Says whether water flows out of a pool.
pub fn Attempt.is_wet(self, at: Size) -> Bool {
  require at < @words.size
  claim result == flows(self, at)

  if not @holds_word(at) { return false }
  meeting = @river.pools[at].meeting else return true
  @is_wet(meeting.left)
    and @is_wet(meeting.right)
    and balance(@words[at], @words[meeting.left], @words[meeting.right], meeting.sandbar).is_exact()
}

pub fn Attempt.reaches_sea(self) -> Bool {
  claim result == flows(self, @words.size - 1)

  @is_wet(@river.mouth())
}
