// Hints and their notices, as the player sees them.
import random
import test_tabs { css, open_tab, wait }
import ./atlas
import ./dictionary
import ./measuring { are_in_window, open_phone, shows_selection }
import ./playing { finish_by_hints }
import ./reading { advice_shown, words_shown }
import ./solutions { all_solutions }

with test_tabs

test "hints spell out a word, and are counted at the end" {
  tab = open_tab("/?river=1")
  tab.click("Hint")
  tab.click("Hint")
  expect words_shown(tab)[2] == "PI"
  tab.type("Junction 1", "pirate")
  expect tab.texts(css("#score")) == ["1 word, with 2 hints."] and not tab.is_visible("Hint")
}

test "a hint that replaces a word says so" {
  tab = open_tab("/?river=2")
  tab.type("Spring 2", "moon")
  tab.click("Hint")
  expect words_shown(tab)[1] == "R"
  expect tab.is_visible("The hint found no way to the sea with MOON.")
}

test "a hint that replaces one of two words that clash doesn't blame that one alone" {
  tab = open_tab("/?river=3")
  tab.type("Spring 1", "woe")
  tab.type("Spring 2", "owe")
  tab.click("Hint")
  expect words_shown(tab) == ["WOE", "D", "MEADOW"]
  expect tab.is_visible("The hint found no way to the sea with both OWE and your other words.")
}

test "no word of a familiar solution is ever said to have no way to the sea" {
  set_time_limit(120s)
  number = each(3, 8, 11, 12)
  (river, familiar) = (atlas.entries[number - 1].river, dictionary.familiar_words())
  solutions = all_solutions(river).filter(words => words.all(word => familiar.has(word)))
  var rng = random.new(number)
  tab = open_tab("/?river={number}")
  for _ in 0..8 {
    var mixed = List<Text>()
    for at, pool in river.pools {
      mixed.push((rng.choice(solutions) else panic("its own answers are familiar"))[at])
      if not pool.is_fixed { tab.type(css("#field-{at}"), mixed[at]) }
    }

    if tab.is_visible("Hint") { tab.click("Hint") }
    for word in mixed {
      expect not tab.is_visible("The hint found no way to the sea with {word.upper_ascii()}.")
    }
  }
}

test "a hint joins up two rare words, and replaces neither" {
  tab = open_tab("/?river=15")
  tab.type("Spring 3", "rev")
  tab.type("Junction 2", "verticals")
  tab.click("Junction 1")
  for _ in 0..5 { tab.click("Hint") }
  expect words_shown(tab) == ["SILT", "CAT", "REV", "CARVE", "VERTICALS"]
  expect advice_shown(tab) == "The river has reached the sea!"
}

test "a hint changes one word rather than three, whichever pool is selected" {
  tab = open_tab("/?day=2027-01-10")
  tab.type("Spring 1", "pile")
  tab.type("Junction 1", "slope")
  tab.type("Spring 3", "hi")
  tab.type("Junction 2", "habit")
  tab.click(css("#field-{each(0..7)}"))
  for start in ["PE", "PEE", "PEEL"] {
    tab.click("Hint")
    expect words_shown(tab) == [start, "SO", "SLOPE", "HI", "TAB", "HABIT", "HOSPITABLE"]
  }

  expect advice_shown(tab) == "The river has reached the sea!"
}

test "a hint keeps a word whose only partner is rare" {
  tab = open_tab("/?river=3")
  tab.type("Spring 1", "awe")
  for start in ["M", "MO", "MOD"] {
    tab.click("Hint")
    expect words_shown(tab) == ["AWE", start, "MEADOW"]
    expect not tab.has_text(css("body"), "The hint found no way")
  }

  expect advice_shown(tab) == "The river has reached the sea!"
}

test "hints keep a word that needs a rare one further down" {
  tab = open_tab("/?river=15")
  tab.type("Spring 3", "the")
  expect finish_by_hints(tab) is ["SILT", "CAT", "THE", "CHEAT" | "TEACH", "ATHLETICS"]
}

test "of two words that clash, hints keep the one that needs no rare partner" {
  tab = open_tab("/?river=3")
  expect finish_by_hints(tab) == ["DAM", "OWE", "MEADOW"]
  tab.type("Spring 1", "awe")
  expect finish_by_hints(tab) is ["DAM" | "MAD", "OWE", "MEADOW"]
}

test "a word that no solution has is still replaced" {
  tab = open_tab("/?river=11")
  tab.type("Spring 2", "met")
  tab.click("Hint")
  expect words_shown(tab)[1] == "T"
  expect tab.is_visible("The hint found no way to the sea with MET.")
}

test "a crude word wins if it's typed, but hints never spell it out" {
  tab = open_tab("/?map=T1RIRVJXSVNFKGhvc2Ugd3JpdGUp")
  tab.type("Spring 1", "site")
  tab.type("Spring 2", "whore")
  expect advice_shown(tab) == "The river has reached the sea!"
  tab.type("Spring 2", each("", "whor"))
  familiar = dictionary.familiar_words()
  finished = finish_by_hints(tab)
  expect finished[0] != "SITE" and finished.all(word => familiar.has(word.lower_ascii()))
}

test "on a phone, a hint's notice is in view, and doesn't cover the selected pool" {
  set_time_limit(120s)
  (width, height) = each((844, 390), (568, 320), (360, 640))
  tab = open_phone("/?river=14", width, height)
  for (at, word) in [(5, "birthday"), (4, "jumped"), (3, "zoo")] {
    tab.type(css("#field-{at}"), word)
    tab.tap("Hint")
    wait(1s)
    notice = "The hint found no way to the sea with {word.upper_ascii()}."
    expect tab.texts(css("#advice, .toast")) == [notice]
    expect are_in_window(tab, "#advice", width, height) and shows_selection(tab)
    tab.tap("Hint")
    expect not tab.is_visible(notice)
  }
}

test "a hint's notice is in the dock if the window is under 640 wide or 500 high" {
  (width, height, place) = each((639, 800, "#advice"), (800, 499, "#advice"), (640, 500, ".toast"))
  notice = "The hint found no way to the sea with MOON."
  tab = open_tab("/?river=2")
  tab.resize(width, height)
  tab.type("Spring 2", "moon")
  tab.click("Hint")
  expect (advice_shown(tab) == notice) == (place == "#advice")
  expect tab.texts(css(".toast")) == if place == ".toast" { ["{notice} ×"] } else { [] }
}
