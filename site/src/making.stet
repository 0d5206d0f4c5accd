// Turns split words into puzzles, by choosing which pools to fix.
import random { Rng }
import ./dictionary
import ./river { Pool, River }
import ./splitting

// `choices` is how many springs the fixed words leave open, so that the player has to think of a
// word and not just unscramble one.
pub table Grade | label: Str | shortest: Int | longest: Int | springs: Int | longest_blank: Int
    | choices: Int {
  brook   | "Brook"   | 7  | 8  | 3 | 8 | 0
  stream  | "Stream"  | 10 | 12 | 4 | 7 | 1
  torrent | "Torrent" | 12 | 14 | 5 | 8 | 1
}

const sandbar_chance = 0.3

// The shortest word that can't be a spring.
pub const shortest_mouth = splitting.longest_spring + 1

// The same grade and seed always give the same river, as long as the familiar words don't change.
pub fn make(grade: Grade, seed: Int) -> River {
  var rng = random.new(seed)
  vocabulary = dictionary.familiar_words()
  mouths = vocabulary.filter(word => grade.shortest <= word.size <= grade.longest)
  loop {
    mouth = mouths[rng.below(mouths.size)]
    pools = splitting.split(mouth, vocabulary, sandbar_chance, edit rng) else continue
    if pools.count(pool => pool.meeting is none) != grade.springs { continue }

    // Nobody should have to unscramble a very long word.
    var plan = Plan(pools)
    for at, pool in pools {
      if pool.size() > grade.longest_blank { plan.fix(at) }
    }

    plan.fix_any(plan.open_springs(), edit rng)

    // A chain of long words, all of them fixed, may have left nothing to choose.
    if plan.open_springs().size < grade.choices { continue }
    for _ in 0..grade.choices { plan.leave_to_player(plan.open_springs(), edit rng) }
    while not plan.open_pools().is_empty() { plan.fix_any(plan.open_pools(), edit rng) }
    return plan.finish()
  }
}

// Makes a river that hides `word` at its mouth, or returns none if the word won't split.
pub fn make_from(word: Str, seed: Int) -> River? {
  if word.size < shortest_mouth or not dictionary.is_word(word) { return none }
  var rng = random.new(seed)
  vocabulary = dictionary.familiar_words()

  // Sandbars grow likelier with each try, since they're what lets an awkward word split.
  for tenths in 0..40 {
    pools = splitting.split(word, vocabulary, F64(tenths) / 10.0, edit rng) else continue
    var plan = Plan(pools)
    while not plan.open_springs().is_empty() { plan.fix_any(plan.open_springs(), edit rng) }
    return plan.finish()
  }

  none
}

// A pool is settled once its letters can be worked out from the fixed words and the chosen springs.
type Plan { pools: List<Pool>, settled: List<Bool> }

fn Plan.new(take pools: List<Pool>) -> Plan {
  Plan { settled: List.filled(pools.size, false), pools }
}

fn Plan.open_pools(self) -> List<Int> {
  List.filled_by(@pools.size, at => Int(at)).filter(at => not @settled[at])
}

fn Plan.open_springs(self) -> List<Int> { @open_pools().filter(at => @pools[at].meeting is none) }

fn Plan.fix(edit self, at: Int) {
  @pools[at].is_fixed = true
  @settle(at)
}

fn Plan.fix_any(edit self, candidates: [Int], edit rng: Rng) {
  if rng.choice(candidates) is some(at) { @fix(at) }
}

fn Plan.leave_to_player(edit self, candidates: [Int], edit rng: Rng) {
  if rng.choice(candidates) is some(at) { @settle(at) }
}

// At a junction, the letters of any two of the three pools give the letters of the third.
fn Plan.settle(edit self, at: Int) {
  @settled[at] = true
  for junction in 0..@pools.size {
    meeting = copy @pools[junction].meeting else continue
    open = [junction, meeting.left, meeting.right].filter(it => not @settled[it])
    if open is [last] { @settle(last) }
  }
}

fn Plan.finish(take self) -> River {
  River.of(@pools) else panic("a split is always a true river")
}
