fn index_of(words: [Str]) -> WordIndex<Text> {
  var index = WordIndex<Text>.new(words[0].size)
  for word in words { index.add(word, word) }
  index
}

fn pairs_for(word: Str, sandbar: Str) -> List<Text> {
  (lefts, rights) = (index_of(["tea", "zoo", "eat", "pie"]), index_of(["rip", "art", "tea"]))
  found = likely_pairs(word, sandbar, lefts, rights).map(((left, right)) => "{left}+{right}")
  expect has_pair(word, sandbar, lefts, rights) == not found.is_empty()
  found.sorted()
}

test "each pair that makes a word is found, with the sandbar's letter counted" {
  expect pairs_for("pirate", "") == ["eat+rip", "pie+art", "tea+rip"]
  expect pairs_for("taper", "i") == ["eat+rip", "pie+art", "tea+rip"]
  expect pairs_for("taper", "o") == [] and pairs_for("parrot", "") == []
}

test "a pair that only has the right fingerprints doesn't make a word" {
  var lefts = WordIndex<Text>.new(3)
  lefts.add("tea", "zoo")
  expect not has_pair("pirate", "", lefts, index_of(["rip"]))
}
