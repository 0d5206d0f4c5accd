// Check and the dead ends, as the player sees them.
import test_tabs { BrowserTab, css, open_tab }
import ./reading { advice_shown, marks_shown, words_shown }

with test_tabs

fn is_selected(tab: BrowserTab, pool: Str) -> Bool {
  tab.count(css(".selected [aria-label='{pool}']")) == 1
}

test "Check marks a dead end and selects it, and changes neither the letters nor the water" {
  tab = open_tab("/?river=11")
  tab.type("Spring 2", "met")
  tab.click("Junction 1")
  expect marks_shown(tab) == "-, -, -, -, -, -, -"
  tab.type("Spring 3", "elm")
  tab.click("Check")
  expect marks_shown(tab) == "-, dead end, -, on course, -, -, -"
  expect tab.count(css("#pool-1 .badge-dead_end, #pool-3 .badge-on_course")) == 2
  expect is_selected(tab, "Spring 2") and advice_shown(tab) == "MET is a dead end."
  expect tab.is_disabled("Check") and tab.count(css(".wet")) == 4
  expect words_shown(tab) == ["OWL", "MET", "", "ELM", "RAIN", "", "WATERMELON"]
  tab.click("Spring 3")
  expect advice_shown(tab) != "MET is a dead end."
  tab.click("Spring 2")
  expect advice_shown(tab) == "MET is a dead end."
}

test "a word that needs a rare partner is on course, until one that needs none clashes with it" {
  tab = open_tab("/?river=3")
  for start in ["", "aw", "awm"] {
    tab.type("Spring 1", start)
    expect tab.is_disabled("Check")
  }

  tab.type("Spring 1", "awe")
  tab.click("Check")
  expect advice_shown(tab) == "Your words can reach the sea, but only with a rare word."
  expect words_shown(tab) == ["AWE", "", "MEADOW"]
  tab.type("Spring 2", "owe")
  tab.click("Check")
  expect marks_shown(tab) == "clash, on course, -"
  expect advice_shown(tab) == "AWE can reach the sea, but not with your other words."
  tab.click("Spring 2")
  tab.click("Take back a letter")
  expect marks_shown(tab) == "-, -, -"
  tab.press("e")
  expect words_shown(tab)[1] == "OWE" and marks_shown(tab) == "-, -, -" and tab.is_enabled("Check")
}

test "good news lasts until the letters or the selection change, and doesn't come back" {
  tab = open_tab("/?river=3")
  tab.type("Spring 1", "dam")
  tab.click("Check")
  tab.click("Spring 1")
  expect advice_shown(tab) == "Your words can reach the sea."
  match each(0..3) {
    0 => tab.click("Spring 2")
    1 => tab.type("Spring 1", "dam")
    else => {
      other = open_tab("/?river=3")
      other.type("Spring 2", "o")
      other.press("backspace")
    }
  }

  tab.click("Spring 1")
  expect advice_shown(tab) == "DAM is flowing. On to the next pool!"
}

test "more words can turn the course, and a hint leaves the marks that it doesn't touch" {
  tab = open_tab("/?day=2027-01-10")
  tab.type("Spring 1", "pile")
  tab.type("Junction 1", "slope")
  tab.click("Check")
  expect marks_shown(tab) == "on course, -, clash, -, -, -, -"
  tab.type("Spring 3", "hi")
  tab.type("Junction 2", "habit")
  expect marks_shown(tab) == "on course, -, clash, -, -, -, -"
  tab.click("Check")
  expect marks_shown(tab) == "clash, -, on course, on course, -, on course, -"
  tab.click("Hint")
  expect words_shown(tab)[0] == "PE"
  expect marks_shown(tab) == "-, -, on course, on course, -, on course, -"
}

test "a word whose only partner is offensive is on course, though a hint replaces it" {
  tab = open_tab("/?map=T1RIRVJXSVNFKGhvc2Ugd3JpdGUp")
  tab.type("Spring 1", "site")
  tab.click("Check")
  expect marks_shown(tab) == "on course, -, -"
  expect advice_shown(tab) == "Your words can reach the sea, but only with a rare word."
  tab.click("Spring 2")
  expect advice_shown(tab) == "Rearrange these 5 letters into a word."
  tab.click("Spring 1")
  tab.click("Hint")
  expect words_shown(tab)[0] != "SITE"
}

test "a clash and a word on course lose their marks on a reload, or on leaving the river" {
  tab = open_tab("/?river=3")
  tab.type("Spring 1", "awe")
  tab.type("Spring 2", "owe")
  tab.click("Check")
  expect marks_shown(tab) == "clash, on course, -"
  if each(true, false) {
    tab.reload()
  } else {
    tab.click("Rivers")
    tab.click("11. Picnic Forks")
    tab.back()
  }

  expect words_shown(tab) == ["AWE", "OWE", "MEADOW"] and marks_shown(tab) == "-, -, -"
}

test "How to play explains Check and its three marks" {
  tab = open_tab("/")
  tab.click("How to play")
  expect tab.texts(css(".help li strong")) == ["On course", "clash", "dead end"]
}
