import codec
import random
import test_tabs { BrowserTab, css, open_tab }
import ./advice { shuffled }
import ./atlas
import ./dictionary
import ./playing { finish_by_hints, store_finished }
import ./reading { advice_shown, tray_shown, words_shown }
import ./solutions { all_solutions }

with test_tabs

fn spent(tab: BrowserTab) -> Text { tab.texts(css(".letter:disabled")).join("") }

test "a word can be spelled from the tray, and taken back" {
  tab = open_tab("/?river=11")
  tab.click("Spring 2")

  // These are WATERMELON and the sandbars I and O, less RAIN and OWL.
  expect tray_shown(tab) == "EEMOT"
  expect advice_shown(tab) == "Choose 3 of these letters that make a word."
  for letter in ["T", "O"] { tab.click(css(".letter", text: letter)) }
  tab.click(css(".letter:first-child"))
  expect words_shown(tab)[1] == "TOE" and spent(tab) == "EOT"
  expect advice_shown(tab) == "TOE is flowing. On to the next pool!"
  tab.click("Take back a letter")
  expect words_shown(tab)[1] == "TO" and spent(tab) == "OT"
}

test "a solution that isn't the river's own can be tapped in from the tray" {
  tab = open_tab("/?river=15")
  tab.type("Junction 2", "verticals")
  for (pool, offered, word) in [("Junction 1", "ACERV", "CRAVE"), ("Spring 3", "ERV", "REV")] {
    tab.click(pool)
    expect tray_shown(tab) == offered
    for letter in word.chars { tab.click(css(".letter", text: "{letter}")) }
  }

  expect advice_shown(tab) == "The river has reached the sea!"
}

test "when nothing can fit there's no tray, until the word in the way is changed" {
  tab = open_tab("/?river=3")
  tab.type("Spring 1", "zoo")
  tab.click("Spring 2")
  expect advice_shown(tab) == "Nothing can fit here until one of your other words changes."
  expect tray_shown(tab) == ""
  tab.type("Spring 1", "mow")
  tab.click("Spring 2")
  expect tray_shown(tab) == "ADE"
}

test "when another stream leaves too few letters, nothing can fit" {
  tab = open_tab("/?river=11")

  // MET and RAIN bring no L for their sandbar, so they use up one letter too many.
  tab.type("Spring 3", "met")
  tab.click("Junction 1")
  expect advice_shown(tab) == "Nothing can fit here until one of your other words changes."
  expect tray_shown(tab) == ""
}

test "when the tray spells no word, it stays, and nothing is asked of it" {
  tab = open_tab("/?river=11")
  tab.type("Spring 2", "met")
  expect advice_shown(tab) == "MET is flowing. On to the next pool!"
  for start in ["", "melt"] {
    tab.type("Junction 1", start)
    expect advice_shown(tab) == "Nothing can fit here until one of your other words changes."
    expect tray_shown(tab) == "ELMTW"
  }

  tab.type("Junction 1", "meltw")
  expect advice_shown(tab) == "MELTW isn’t in the word list."
  tab.type("Spring 2", "toe")
  tab.type("Junction 1", "melt")
  expect advice_shown(tab) == "Rearrange these 5 letters into a word."
}

test "shuffling changes only the order of the letters" {
  tab = open_tab("/?river=11")
  tab.click("Spring 2")
  before = tray_shown(tab)
  tab.click("Shuffle")
  expect tray_shown(tab) != before and tray_shown(tab).bytes.sorted() == before.bytes
}

test "a fixed pool has no tray" {
  tab = open_tab("/?river=11")
  tab.click("Spring 1")
  expect tray_shown(tab) == "" and advice_shown(tab) == "OWL is fixed. Pick another pool to fill."
}

test "hints spell out a word, and are counted at the end" {
  tab = open_tab("/?river=1")
  tab.click("Hint")
  tab.click("Hint")
  expect words_shown(tab)[2] == "PI"
  tab.type("Junction 1", "pirate")
  expect tab.texts(css("#score")) == ["1 word, with 2 hints."] and not tab.is_visible("Hint")
}

test "a hint that replaces a word says so" {
  tab = open_tab("/?river=2")
  tab.type("Spring 2", "moon")
  tab.click("Hint")
  expect words_shown(tab)[1] == "R"
  expect tab.is_visible("The hint found no way to the sea with MOON.")
}

test "a hint that replaces one of two words that clash doesn't blame that one alone" {
  tab = open_tab("/?river=3")
  tab.type("Spring 1", "woe")
  tab.type("Spring 2", "owe")
  tab.click("Hint")
  expect words_shown(tab) == ["WOE", "D", "MEADOW"]
  expect tab.is_visible("The hint found no way to the sea with both OWE and your other words.")
}

test "no word of a familiar solution is ever said to have no way to the sea" {
  set_time_limit(120s)
  number = each(3, 8, 11, 12)
  (river, familiar) = (atlas.entries[number - 1].river, dictionary.familiar_words())
  solutions = all_solutions(river).filter(words => words.all(word => familiar.has(word)))
  var rng = random.new(number)
  tab = open_tab("/?river={number}")
  for _ in 0..8 {
    var mixed = List<Text>()
    for at, pool in river.pools {
      mixed.push((rng.choice(solutions) else panic("its own answers are familiar"))[at])
      if not pool.is_fixed { tab.type(css("#field-{at}"), mixed[at]) }
    }

    if tab.is_visible("Hint") { tab.click("Hint") }
    for word in mixed {
      expect not tab.is_visible("The hint found no way to the sea with {word.upper_ascii()}.")
    }
  }
}

test "a hint joins up two rare words, and replaces neither" {
  tab = open_tab("/?river=15")
  tab.type("Spring 3", "rev")
  tab.type("Junction 2", "verticals")
  tab.click("Junction 1")
  for _ in 0..5 { tab.click("Hint") }
  expect words_shown(tab) == ["SILT", "CAT", "REV", "CARVE", "VERTICALS"]
  expect advice_shown(tab) == "The river has reached the sea!"
}

test "the end of a river leads to the next one that's unfinished" {
  tab = open_tab("/?river=4")
  tab.type("Junction 1", "master")
  tab.visit("/?river=3")
  tab.type("Spring 1", "mow")
  tab.type("Spring 2", "dae")
  expect not tab.is_visible("Next river")
  tab.type("Spring 1", "woe")
  tab.type("Spring 2", "dam")
  expect tab.texts(css("#score")) == ["2 words, and no hints."]
  tab.press("enter")
  tab.press("enter")
  expect tab.texts(css("h2")) == ["5. Teapot Rill"]
  tab.press("s")
  expect words_shown(tab) == ["PAN", "RED", "S", "", "SANDPIPER"]
}

test "after the last unfinished river of the atlas comes an uncharted one" {
  tab = open_tab("/")
  store_finished(tab, atlas.entries[1..])
  tab.visit("/?river=16")
  tab.click("Next river")
  expect tab.address() == "/?river=1"
  tab.type("Junction 1", "pirate")
  tab.click("Next river")
  expect tab.address().starts_with("/?map=") and words_shown(tab).size == 7
}

test "starting over can be undone" {
  tab = open_tab("/?river=3")
  expect tab.is_disabled("Start over")
  tab.type("Spring 1", "woe")
  tab.click("Hint")
  tab.click("Start over")
  expect words_shown(tab) == ["", "", "MEADOW"]
  tab.click("Undo")
  expect words_shown(tab) == ["WOE", "D", "MEADOW"]
  tab.type("Spring 2", "dam")
  expect tab.texts(css("#score")) == ["2 words, with 1 hint."]
}

test "a slur isn't a word, though a harmless word that starts like one is" {
  tab = open_tab("/?river=15")
  tab.type("Junction 1", "squaw")
  expect advice_shown(tab) == "SQUAW isn’t in the word list."
  tab.visit("/?river=1")
  tab.type("Junction 1", "squawk")
  expect advice_shown(tab) == "SQUAWK is a word, but it can’t be made from these letters."
}

test "a British spelling is a word" {
  tab = open_tab("/?river=2")
  word = each("TYRE", "KERB")
  tab.type("Spring 2", word)
  expect advice_shown(tab) == "{word} is a word, but it can’t be made from these letters."
}

test "a hint changes one word rather than three, whichever pool is selected" {
  tab = open_tab("/?day=2027-01-10")
  tab.type("Spring 1", "pile")
  tab.type("Junction 1", "slope")
  tab.type("Spring 3", "hi")
  tab.type("Junction 2", "habit")
  tab.click(css("#field-{each(0..7)}"))
  for start in ["PE", "PEE", "PEEL"] {
    tab.click("Hint")
    expect words_shown(tab) == [start, "SO", "SLOPE", "HI", "TAB", "HABIT", "HOSPITABLE"]
  }

  expect advice_shown(tab) == "The river has reached the sea!"
}

test "a hint keeps a word whose only partner is rare" {
  tab = open_tab("/?river=3")
  tab.type("Spring 1", "awe")
  for start in ["M", "MO", "MOD"] {
    tab.click("Hint")
    expect words_shown(tab) == ["AWE", start, "MEADOW"]
    expect not tab.has_text(css("body"), "The hint found no way")
  }

  expect advice_shown(tab) == "The river has reached the sea!"
}

test "hints keep a word that needs a rare one further down" {
  tab = open_tab("/?river=15")
  tab.type("Spring 3", "the")
  expect finish_by_hints(tab) is ["SILT", "CAT", "THE", "CHEAT" | "TEACH", "ATHLETICS"]
}

test "of two words that clash, hints keep the one that needs no rare partner" {
  tab = open_tab("/?river=3")
  expect finish_by_hints(tab) == ["DAM", "OWE", "MEADOW"]
  tab.type("Spring 1", "awe")
  expect finish_by_hints(tab) is ["DAM" | "MAD", "OWE", "MEADOW"]
}

test "a word that no solution has is still replaced" {
  tab = open_tab("/?river=11")
  tab.type("Spring 2", "met")
  tab.click("Hint")
  expect words_shown(tab)[1] == "T"
  expect tab.is_visible("The hint found no way to the sea with MET.")
}

test "a crude word wins if it's typed, but hints never spell it out" {
  tab = open_tab("/?map=T1RIRVJXSVNFKGhvc2Ugd3JpdGUp")
  tab.type("Spring 1", "site")
  tab.type("Spring 2", "whore")
  expect advice_shown(tab) == "The river has reached the sea!"
  tab.type("Spring 2", each("", "whor"))
  familiar = dictionary.familiar_words()
  finished = finish_by_hints(tab)
  expect finished[0] != "SITE" and finished.all(word => familiar.has(word.lower_ascii()))
}

test "Shuffle doesn't spell out a crude word" {
  tab = open_tab("/?map={codec.base64_url("ATTIRE(tie art)")}")
  tab.type("Spring 1", "ear")
  tab.click("Spring 2")
  for _ in 0..12 {
    tab.click("Shuffle")
    expect tray_shown(tab) is "ITT" | "TTI"
  }
}

test "the tray doesn't spell a removed slur, on opening or in 500 shuffles" {
  set_time_limit(180s)
  (address, pool, letters, slur) = each(
    ("/?day=2027-09-25", "Spring 4", "ABO", "ABO"),
    ("/?map=Z2luZ2VyLWUoUklHIEdFTkUp", "Junction 1", "EGGINR", "NIGGER"),
  )

  tab = open_tab(address)
  tab.click(pool)
  for shuffles in 0..=500 {
    if shuffles > 0 { tab.click("Shuffle") }
    expect tray_shown(tab) != slur and tray_shown(tab).bytes.sorted() == letters.bytes
  }
}

test "the tray keeps its letters, and never spells an offensive word, shuffled or not" {
  set_time_limit(120s)
  offensive = dictionary.offensive_words()
  for word in offensive.filter(it => it.size <= 6) {
    for shuffles in 0..20 {
      order = shuffled(word.bytes.sorted(), shuffles)
      expect order.sorted() == word.bytes.sorted() and not offensive.has(order.utf8_lossy())
    }
  }
}

test "whatever order its letters come in, the tray spells no removed slur, nor its plural" {
  set_time_limit(120s)
  slurs = dictionary.slur_forms().filter(form => not dictionary.is_word(form))
  for slur in slurs {
    for shuffles in 0..20 {
      expect not slurs.has(shuffled(slur.bytes, shuffles).utf8_lossy())
    }
  }
}
