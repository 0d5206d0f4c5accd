test "words are found, from the first to the last" {
  for word in ["aah", "at", "pirate", "colour", "color", "thunderstorm", "zymurgy"] {
    expect is_word(word)
  }
}

test "scraps, abbreviations and names aren't words" {
  for text in ["", " ", "a", "pirat", "piratex", "tea rip", "TEA", "mph", "xiv", "london", "zzzz"] {
    expect not is_word(text)
  }
}

test "the search finds every word in the list" {
  expect accepted_text.words().list().filter(word => not is_word(word)) == []
}

test "the lookup agrees with a plain set on the near misses of every word" {
  set_time_limit(120s)
  words = accepted_text.words().list()
  listed = Set.of(words.map(word => Text(word)))
  for at, word in words {
    next = words[(at + 1) % words.size]
    misses: List<Text> = [word[1..], word[..word.size - 1], "{word}s", "{word} ", "{word} {next}"]
    expect misses.filter(miss => is_word(miss) != listed.has(miss)) == []
  }
}

test "every word is two or more plain letters" {
  for word in accepted_text.words() {
    expect word.size >= 2 and word.bytes.all(letter => letter is 'a'..='z')
  }
}

test "every familiar word is accepted" {
  expect familiar_words().filter(word => not is_word(word)) == []
}
