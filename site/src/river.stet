// A river is the puzzle: a tree of pools, each with the word that it was made from.
import ./dictionary { is_word }
import ./letters { adds_up, balance }

part proofs/river

// The two pools that flow into a junction, and the letter on its sandbar, if it has one.
pub data Meeting { left: Size, right: Size, sandbar: Text = "" }

// A pool is a junction if streams meet in it, and otherwise a spring. The player is shown a fixed
// pool's answer, and only the length of any other's.
pub data Pool { answer: Text, is_fixed: Bool = false, meeting: Meeting? = none }

pub fn Pool.size(self) -> Size { @answer.size }

pub fn Pool.is_fed_by(self, tributary: Int) -> Bool {
  @meeting is some(meeting) and (meeting.left == tributary or meeting.right == tributary)
}

// Each pool comes after those that flow into it, so the last one is the mouth.
pub type River { pub readonly pools: List<Pool> }
  claim @pools.size > 0
  claim every pool in @pools { is_word(pool.answer) }
  claim every at, pool in @pools {
    if pool.meeting is some(meeting) { is_true_split(@pools, at, meeting) }
  }
  // Every pool but the mouth flows into just one other.
  claim every at in 0..@pools.size - 1 { @pools.count(pool => pool.is_fed_by(at)) == 1 }

// A junction's answer splits into the answers of two earlier pools, both of them shorter.
spec fn is_true_split(pools: [Pool], at: Int, meeting: Meeting) -> Bool {
  0 <= at < pools.size
    and meeting.left < meeting.right < at
    and meeting.sandbar.size <= 1
    and pools[meeting.left].size() < pools[at].size()
    and pools[meeting.right].size() < pools[at].size()
    and adds_up(
      pools[at].answer,
      pools[meeting.left].answer,
      pools[meeting.right].answer,
      meeting.sandbar,
    )
}

// This is the only way to get a river, so the code that reads or invents one needs no proof.
pub fn River.of(take pools: List<Pool>) -> River? {
  claim if result is some(river) { river.pools == pools }

  if pools.is_empty() or not pools.all(pool => is_word(pool.answer)) { return none }
  for at, pool in pools {
    if pool.meeting is some(meeting) and not splits(pools, at, meeting) { return none }
  }

  for at in 0..pools.size - 1 {
    if pools.count(pool => pool.is_fed_by(at)) != 1 { return none }
  }

  River { pools }
}

// No true river is turned away.
pub proof fn true_rivers_are_accepted(river: River) { claim River.of(river.pools) is not none }

fn splits(pools: [Pool], at: Size, meeting: Meeting) -> Bool {
  require at < pools.size
  claim result == is_true_split(pools, at, meeting)

  if not meeting.left < meeting.right < at or meeting.sandbar.size > 1 { return false }
  (word, left, right) = (pools[at].answer, pools[meeting.left].answer, pools[meeting.right].answer)
  max(left.size, right.size) < word.size and balance(word, left, right, meeting.sandbar).is_exact()
}

pub fn River.mouth(self) -> Size { @pools.size - 1 }

// Returns the junction that a pool flows into. The mouth has none.
pub fn River.below(self, at: Int) -> Size? {
  claim (result is none) == not (0 <= at < @pools.size - 1)
  claim every junction, pool in @pools { pool.is_fed_by(at) == (result == junction) }

  proof flows_into_one(self, at)
  @pools.find_where(pool => pool.is_fed_by(at))
}

// Water from one pool passes through `target`, or it's that pool itself.
pub spec fn drains_into(river: River, at: Int, target: Int) -> Bool {
  decreases target - at
  claim if result { at <= target }

  if at >= target { return at == target }
  river.pools.find_where(pool => pool.is_fed_by(at)) is some(next)
    and at < next <= target
    and drains_into(river, next, target)
}

// A word for each pool that gets the water to the sea. It needn't be the river's own answer.
pub spec fn is_solution(river: River, words: [Text]) -> Bool {
  words.size == river.pools.size and every at in 0..words.size { suits(river, words, at) }
}

pub spec fn suits(river: River, words: [Text], at: Int) -> Bool {
  require words.size == river.pools.size and 0 <= at < words.size

  (pool, word) = (river.pools[at], words[at])
  if word.size != pool.size() or not is_word(word) { return false }
  if pool.is_fixed and word != pool.answer { return false }
  meeting = pool.meeting else return true
  adds_up(word, words[meeting.left], words[meeting.right], meeting.sandbar)
}

pub fn River.spring_count(self) -> Int { @pools.count(pool => pool.meeting is none) }
