import ./attempt { Attempt }
import ./notation
import ./trip { Trip, from_query }

test "a river has its grade's shape, and leaves something to do" (grade: Grade, seed: u32) {
  set_time_limit(120s)
  river = make(grade, seed)
  expect river.spring_count() == grade.springs
  expect grade.shortest <= river.pools[river.mouth()].size() <= grade.longest
  expect river.pools.all(pool => pool.is_fixed or pool.size() <= grade.longest_blank)
  expect river.pools.count(pool => pool.is_fixed) == grade.springs - grade.choices
  expect river.pools.any(pool => pool.is_fixed and pool.meeting is none)
  expect not Attempt(river).reaches_sea()
  familiar = dictionary.familiar_words()
  expect river.pools.all(pool => familiar.has(pool.answer))
  expect notation.read(notation.write(river)) == river
}

test "a seed always gives the same river, and another seed gives another" {
  expect make(:stream, 7) == make(:stream, 7)
  expect make(:stream, 7) != make(:stream, 8)
}

test "a river made from a word hides it at the mouth" {
  for word in ["water", "pirate", "birthday", "chocolate", "thunderstorm"] {
    river = make_from(word, 1) else panic("{word} didn't split")
    mouth = river.pools[river.mouth()]
    expect mouth.answer == word and not mouth.is_fixed
  }
}

test "whatever word is hidden, its river has work to do and survives a link" (
  pick: u16,
  seed: u32,
) {
  set_time_limit(120s)
  words = dictionary.familiar_words().filter(word => word.size >= shortest_mouth)
  word = words[Int(pick) * 7919 % words.size]
  river = make_from(word, seed) else return
  mouth = river.pools[river.mouth()]
  expect mouth.answer == word and not mouth.is_fixed
  expect river.pools.any(pool => pool.is_fixed)
  address = "{Trip.uncharted(river).address()}"
  expect from_query(none, none, address.strip_prefix("?map=")) == :uncharted(river)
}

test "no river comes from a short word, a non-word or one that won't split" {
  for word in ["", "sea", "tide", "tearip", "fuzzy"] { expect make_from(word, 1) is none }
}

test "a stream has a spring to choose, even if the first split that's found has three long words" {
  expect make(:stream, 581).pools.count(pool => pool.is_fixed) == 3
}
