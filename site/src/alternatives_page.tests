// The other words of a finished river, as the player sees them.
import codec
import test_tabs { BrowserTab, css, open_tab }
import ./playing { fill, solve_picnic_forks }
import ./reading { advice_shown, other_words_shown, words_shown }

with test_tabs

fn expect_no_sentence_in_any_pool(tab: BrowserTab) {
  for at in 0..words_shown(tab).size {
    tab.click(css("#field-{at}"))
    expect other_words_shown(tab) == ""
  }
}

test "the other words come with the last word, and follow the arrow keys" {
  tab = open_tab("/?river=3")
  tab.type("Spring 1", "dam")
  expect other_words_shown(tab) == ""
  tab.type("Spring 2", "owe")
  expect other_words_shown(tab) == "Instead of OWE: AWE, DAM, DOE, MAD, ODE, WOE and 6 more."
  expect advice_shown(tab) == "The river has reached the sea!"
  expect tab.texts(css("#score")) == ["2 words, and no hints."]
  tab.press("left")
  expect other_words_shown(tab) == "Instead of DAM: AWE, DOE, MAD, ODE, OWE, WOE and 6 more."
}

test "a pool may have several other words, one or none, or be fixed" {
  tab = open_tab("/?river=11")
  solve_picnic_forks(tab)
  for (pool, sentence) in [
    ("Junction 2", "Instead of MARINE: REMAIN, AIRMEN."),
    ("Junction 1", "Instead of TOWEL: OWLET."),
    ("Spring 2", "No other words to show for TOE."),
    ("Spring 1", "Pick one of your own words to see what else could go there."),
  ] {
    tab.click(pool)
    expect other_words_shown(tab) == sentence
  }
}

test "the sentence goes with a letter, though the river was finished before" {
  tab = open_tab("/?river=4")
  tab.type("Junction 1", "tamers")
  expect other_words_shown(tab) == "Instead of TAMERS: MASTER, STREAM, MATERS, MATRES."
  tab.press("backspace")
  expect other_words_shown(tab) == ""
  tab.reload()
  expect_no_sentence_in_any_pool(tab)
  tab.type("Junction 1", "stream")
  expect other_words_shown(tab) == "Instead of STREAM: MASTER, MATERS, MATRES, TAMERS."
}

test "the sentence follows a reload, Start over, Undo and a second tab" {
  set_time_limit(120s)
  tab = open_tab("/?day=2027-01-10")
  fill(tab, [
    ("Spring 1", "peel"), ("Junction 1", "slope"), ("Spring 3", "hi"), ("Junction 2", "habit"),
  ])
  tab.reload()
  tab.click("Junction 1")
  expect other_words_shown(tab) == "Instead of SLOPE: SPOIL, LOPES, POLES."
  tab.click("Start over")
  expect_no_sentence_in_any_pool(tab)
  tab.click("Undo")
  tab.click("Spring 3")
  expect other_words_shown(tab) == "Instead of HI: HE, EH."
  second = open_tab("/?day=2027-01-10")
  second.type("Spring 1", "")
  expect other_words_shown(tab) == ""
}

test "each finished river has its own other words, and an unfinished one has none" {
  tab = open_tab("/?river=3")
  fill(tab, [("Spring 1", "dam"), ("Spring 2", "owe")])
  tab.click("Next river")
  expect other_words_shown(tab) == ""
  tab.type("Junction 1", "master")
  expect other_words_shown(tab) == "Instead of MASTER: STREAM, MATERS, MATRES, TAMERS."
  tab.back()
  tab.click("Spring 1")
  expect other_words_shown(tab) == "Instead of DAM: AWE, DOE, MAD, ODE, OWE, WOE and 6 more."
}

test "looking changes no word or count, and saves nothing" {
  tab = open_tab("/?river=11")
  solve_picnic_forks(tab)
  (words, saved) = (words_shown(tab), tab.stored(:local, "logbook"))
  for at in 0..words.size {
    tab.click(css("#field-{at}"))
    for key in ["left", "down", "up", "right"] { tab.press(key) }
    expect other_words_shown(tab) != ""
  }

  expect words_shown(tab) == words and tab.texts(css("#score")) == ["4 words, and no hints."]
  expect saved is not none and tab.stored(:local, "logbook") == saved
}

test "the page lists no crude word, though the player may finish with one" {
  tab = open_tab("/?map={codec.base64_url("tapirs(TAP SIR)")}")
  tab.type("Junction 1", "tapirs")
  expect other_words_shown(tab) == "No other words to show for TAPIRS."
  tab.type("Junction 1", "rapist")
  expect other_words_shown(tab) == "Instead of RAPIST: TAPIRS."
}

test "SCROTA isn't among the other words, though the words that lead to it are" {
  tab = open_tab("/?day=2028-05-17")
  fill(tab, [
    ("Spring 1", "sat"), ("Junction 1", "stain"), ("Spring 4", "arc"), ("Junction 2", "carrot"),
  ])
  expect other_words_shown(tab) == "Instead of CARROT: ACTORS, CASTOR, COSTAR, TAROTS."
  tab.click("Spring 1")
  expect other_words_shown(tab) == "Instead of SAT: ARC, ART, CAR, RAT, TAR."
}

test "a screen reader is already listening where the sentence comes" {
  tab = open_tab("/?river=4")
  expect tab.attribute(css("#other-words"), "role") == "status" and other_words_shown(tab) == ""
}
