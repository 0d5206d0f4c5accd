import ./helpers { river_of }
import ./solutions { all_solutions, sample_rivers }

test "a word can't win if it leaves its partner no word, there or further down" {
  meadow = winning_words(river_of("MEADOW(dam owe)"))
  expect meadow[0].has("awe") and not meadow[0].has("dew") and meadow[2] == ["meadow"]
  picnic = winning_words(river_of("WATERMELON-i(towel-o(OWL toe) marine-l(elm RAIN))"))
  expect picnic[1].has("toe") and not picnic[1].has("met") and not picnic[1].has("tee")
}

test "a word can win though its only partner is offensive" {
  expect winning_words(river_of("OTHERWISE(hose write)"))[0].has("site")
}

test "the words that can win are just those of the plain solver's solutions" {
  set_time_limit(120s)
  for river in sample_rivers() {
    solutions = all_solutions(river)
    for at, words in winning_words(river) {
      expect Set.of(words) == Set.of(solutions.map(solution => copy solution[at]))
    }
  }
}
