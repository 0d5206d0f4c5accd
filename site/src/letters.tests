fn describe(word: Str, left: Str, right: Str, sandbar: Str = "") -> (Text, Text) {
  found = balance(word, left, right, sandbar)
  (found.missing.utf8_lossy(), found.left_over.utf8_lossy())
}

test "TEA and RIP make PIRATE" {
  expect describe("pirate", "tea", "rip") == ("", "")
  expect balance("pirate", "tea", "rip", "").is_exact()
}

test "a wrong word has letters missing and letters left over" {
  expect describe("parrot", "tea", "rip") == ("or", "ei")
}

test "a repeated letter is counted each time" {
  expect describe("letter", "let", "err") == ("t", "r")
  expect describe("", "eel", "eye") == ("", "eeeely")
}

test "a sandbar takes one letter, which the streams have to bring" {
  expect describe("taper", "tea", "rip", sandbar: "i") == ("", "")
  expect describe("pirate", "tea", "rip", sandbar: "i") == ("i", "")
  expect describe("pirate", "tea", "rip", sandbar: "z") == ("z", "")
}

test "a word can be spelled if nothing remains once the letters are taken" (
  a: List<u8>,
  b: List<u8>,
) {
  (word, letters) = (a.map(byte => byte % 3), b.map(byte => byte % 3))
  expect can_spell(word, letters) == without(word, letters).is_empty()
}

expect typed(" T3a-é Rip!") == "tarip"
