test "anagrams share a fingerprint, and two streams' add up to their junction's" {
  expect fingerprint("tea") == fingerprint("eat") and fingerprint("tea") != fingerprint("tee")
  expect fingerprint("tea") + fingerprint("rip") == fingerprint("pirate")
}

test "each choice of letters is found" {
  expect of_parts("tea", 2).sorted() == ["te", "ta", "ea"].map(it => fingerprint(it)).sorted()
  expect of_parts("tea", 0) == [0] and of_parts("tea", 4) == []
}
