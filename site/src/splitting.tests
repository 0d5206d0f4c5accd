import random
import ./dictionary
import ./river { River }

const few_words: List<Text> = ["pi", "rate", "tea", "rip", "pie", "art", "air", "sea"]

test "a word splits into pairs that use all of its letters, and hide it" {
  pairs = pairs_for("pirate", "", few_words).map(((left, right)) => "{left}+{right}")
  expect pairs == ["tea+rip", "rip+tea", "pie+art", "art+pie"]
}

test "a sandbar's letter is one more for the pair to use" {
  expect pairs_for("taper", "i", ["tea", "rip", "per", "at"]) == [("tea", "rip"), ("rip", "tea")]
}

test "a word with no splits gives nothing" {
  var rng = random.new(1)
  expect split("rhythm", dictionary.familiar_words(), 0.0, edit rng) is none
}

test "whatever is split is a true river, with short springs" (seed: u16) {
  var rng = random.new(seed)
  pools = split("constellation", dictionary.familiar_words(), 0.3, edit rng) else return
  expect River.of(pools) is some(river) and river.pools[river.mouth()].answer == "constellation"
  expect pools.all(pool => (pool.meeting is none) == (pool.size() <= 4))
}
