// The word list, as the player meets it.
import test_tabs { open_tab }
import ./reading { advice_shown }

with test_tabs

test "a slur isn't a word, though a harmless word that starts like one is" {
  tab = open_tab("/?river=15")
  tab.type("Junction 1", "squaw")
  expect advice_shown(tab) == "SQUAW isn’t in the word list."
  tab.visit("/?river=1")
  tab.type("Junction 1", "squawk")
  expect advice_shown(tab) == "SQUAWK is a word, but it can’t be made from these letters."
}

test "a British spelling is a word" {
  tab = open_tab("/?river=2")
  word = each("TYRE", "KERB")
  tab.type("Spring 2", word)
  expect advice_shown(tab) == "{word} is a word, but it can’t be made from these letters."
}
