test "words are found, from the first to the last" {
  for word in ["aah", "at", "pirate", "colour", "color", "thunderstorm", "zymurgy"] {
    expect is_word(word)
  }
}

test "scraps, abbreviations and names aren't words" {
  for text in ["", " ", "a", "pirat", "piratex", "tea rip", "TEA", "mph", "xiv", "london", "zzzz"] {
    expect not is_word(text)
  }
}

test "the search finds every word in the list" {
  expect accepted.words().list().filter(word => not is_word(word)) == []
}

test "every word is two or more plain letters" {
  for word in accepted.words() {
    expect word.size >= 2 and word.bytes.all(letter => letter is 'a'..='z')
  }
}

test "every familiar word is accepted" {
  expect familiar_words().filter(word => not is_word(word)) == []
}
