// Check and the dead ends, as the player sees them.
import random
import test_tabs { BrowserTab, css, open_tab }
import ./atlas
import ./playing { solve_picnic_forks }
import ./reading { advice_shown, dead_ends_shown, is_selected, marks_shown, words_shown }
import ./solutions { all_solutions }

with test_tabs

test "Check marks a dead end and selects it, and changes neither the letters nor the water" {
  tab = open_tab("/?river=11")
  tab.type("Spring 2", "met")
  tab.click("Junction 1")
  expect marks_shown(tab) == "-, -, -, -, -, -, -"
  tab.type("Spring 3", "elm")
  tab.click("Check")
  expect marks_shown(tab) == "-, dead end, -, on course, -, -, -"
  expect tab.count(css("#pool-1 .badge-dead_end, #pool-3 .badge-on_course")) == 2
  expect is_selected(tab, "Spring 2") and advice_shown(tab) == "MET is a dead end."
  expect tab.is_disabled("Check") and tab.count(css(".wet")) == 4
  expect words_shown(tab) == ["OWL", "MET", "", "ELM", "RAIN", "", "WATERMELON"]
  tab.click("Spring 3")
  expect advice_shown(tab) != "MET is a dead end."
  tab.click("Spring 2")
  expect advice_shown(tab) == "MET is a dead end."
}

test "a word that needs a rare partner is on course, until one that needs none clashes with it" {
  tab = open_tab("/?river=3")
  for start in ["", "aw", "awm"] {
    tab.type("Spring 1", start)
    expect tab.is_disabled("Check")
  }

  tab.type("Spring 1", "awe")
  tab.click("Check")
  expect advice_shown(tab) == "Your words can reach the sea, but only with a rare word."
  expect words_shown(tab) == ["AWE", "", "MEADOW"]
  tab.type("Spring 2", "owe")
  tab.click("Check")
  expect marks_shown(tab) == "clash, on course, -"
  expect advice_shown(tab) == "AWE can reach the sea, but not with your other words."
  tab.click("Spring 2")
  tab.click("Take back a letter")
  expect marks_shown(tab) == "-, -, -"
  tab.press("e")
  expect words_shown(tab)[1] == "OWE" and marks_shown(tab) == "-, -, -" and tab.is_enabled("Check")
  expect dead_ends_shown(tab) == []
  tab.click("Spring 1")
  expect dead_ends_shown(tab) == []
}

test "good news lasts until the letters or the selection change, and doesn't come back" {
  tab = open_tab("/?river=3")
  tab.type("Spring 1", "dam")
  tab.click("Check")
  tab.click("Spring 1")
  expect advice_shown(tab) == "Your words can reach the sea."
  match each(0..3) {
    0 => tab.click("Spring 2")
    1 => tab.type("Spring 1", "dam")
    else => {
      other = open_tab("/?river=3")
      other.type("Spring 2", "o")
      other.press("backspace")
    }
  }

  tab.click("Spring 1")
  expect advice_shown(tab) == "DAM is flowing. On to the next pool!"
}

test "more words can turn the course, and a hint leaves the marks that it doesn't touch" {
  tab = open_tab("/?day=2027-01-10")
  tab.type("Spring 1", "pile")
  tab.type("Junction 1", "slope")
  tab.click("Check")
  expect marks_shown(tab) == "on course, -, clash, -, -, -, -"
  tab.type("Spring 3", "hi")
  tab.type("Junction 2", "habit")
  expect marks_shown(tab) == "on course, -, clash, -, -, -, -"
  tab.click("Check")
  expect marks_shown(tab) == "clash, -, on course, on course, -, on course, -"
  tab.click("Hint")
  expect words_shown(tab)[0] == "PE" and dead_ends_shown(tab) == []
  expect marks_shown(tab) == "-, -, on course, on course, -, on course, -"
}

test "a word whose only partner is offensive is on course, though a hint replaces it" {
  tab = open_tab("/?map=T1RIRVJXSVNFKGhvc2Ugd3JpdGUp")
  tab.type("Spring 1", "site")
  tab.click("Check")
  expect marks_shown(tab) == "on course, -, -"
  expect advice_shown(tab) == "Your words can reach the sea, but only with a rare word."
  tab.click("Spring 2")
  expect advice_shown(tab) == "Rearrange these 5 letters into a word."
  tab.click("Spring 1")
  tab.click("Hint")
  expect words_shown(tab)[0] != "SITE"
    and is_selected(tab, "Spring 1")
    and dead_ends_shown(tab) == []
}

test "a clash and a word on course lose their marks on a reload, or on leaving the river" {
  tab = open_tab("/?river=3")
  tab.type("Spring 1", "awe")
  tab.type("Spring 2", "owe")
  tab.click("Check")
  expect marks_shown(tab) == "clash, on course, -"
  if each(true, false) {
    tab.reload()
  } else {
    tab.click("Rivers")
    tab.click("11. Picnic Forks")
    tab.back()
  }

  expect words_shown(tab) == ["AWE", "OWE", "MEADOW"] and marks_shown(tab) == "-, -, -"
}

fn enter_and_check(tab: BrowserTab, pool: Str, word: Str) {
  tab.type(pool, word)
  tab.click("Check")
}

test "dead ends are listed for their pool, outlast a reload, and are marked again for free" {
  tab = open_tab("/?river=11")
  tab.type("Spring 2", "met")
  enter_and_check(tab, "Spring 3", "elm")
  enter_and_check(tab, "Spring 2", "tee")
  expect dead_ends_shown(tab) == ["TEE", "MET"]
  tab.click("Spring 3")
  expect dead_ends_shown(tab) == []
  tab.reload()
  expect marks_shown(tab) == "-, dead end, -, -, -, -, -"
  tab.type("Spring 2", "met")
  expect marks_shown(tab) == "-, dead end, -, -, -, -, -" and dead_ends_shown(tab) == ["TEE", "MET"]
  expect advice_shown(tab) == "MET is a dead end."
  tab.type("Junction 1", "towel")
  tab.type("Junction 2", "marine")
  tab.type("Spring 2", "toe")
  expect marks_shown(tab) == "-, -, -, -, -, -, -" and dead_ends_shown(tab) == []
  expect tab.texts(css("#score")) == ["4 words, with 2 checks and no hints."]
}

test "a finished river shows no mark, and its ending counts both checks and hints" {
  tab = open_tab("/?river=3")
  enter_and_check(tab, "Spring 1", "dam")
  for _ in 0..3 { tab.click("Hint") }
  expect marks_shown(tab) == "-, -, -"
  expect tab.texts(css("#score")) == ["2 words, with 1 check and 3 hints."]
}

test "a hint lists a dead end, Start over clears the list, and Undo adds it back" {
  tab = open_tab("/?river=11")
  tab.type("Spring 2", "met")
  tab.click("Hint")
  expect words_shown(tab)[1] == "T" and dead_ends_shown(tab) == ["MET"]
  tab.type("Spring 2", "")
  tab.click("Start over")
  tab.click("Spring 2")
  expect dead_ends_shown(tab) == [] and tab.is_disabled("Start over")
  enter_and_check(tab, "Spring 2", "tee")
  tab.click("Undo")
  expect words_shown(tab)[1] == "TEE" and dead_ends_shown(tab) == ["TEE", "MET"]
  tab.type("Spring 3", "met")
  expect marks_shown(tab) == "-, dead end, -, -, -, -, -"
  solve_picnic_forks(tab)
  expect tab.texts(css("#score")) == ["4 words, with 1 check and 1 hint."]
  tab.visit("/?river=12")
  tab.type("Spring 2", "met")
  expect marks_shown(tab) == "-, -, -, -, -, -, -" and dead_ends_shown(tab) == []
}

test "Start over clears the count though every pool is empty, and Undo brings back no other mark" {
  tab = open_tab("/?river=3")
  enter_and_check(tab, "Spring 1", "dam")
  tab.click("Start over")
  tab.click("Undo")
  expect words_shown(tab)[0] == "DAM" and marks_shown(tab) == "-, -, -"
  tab.type("Spring 1", "")
  tab.click("Start over")
  tab.type("Spring 1", "dam")
  tab.type("Spring 2", "owe")
  expect tab.texts(css("#score")) == ["2 words, and no hints."]
}

test "a dead end outlasts a visit to another river, and another tab can finish this one" {
  tab = open_tab("/?river=3")
  enter_and_check(tab, "Spring 1", "dew")
  tab.click("Rivers")
  tab.click("11. Picnic Forks")
  tab.back()
  expect marks_shown(tab) == "dead end, -, -"
  other = open_tab("/?river=3")
  other.type("Spring 1", "dam")
  other.type("Spring 2", "owe")
  expect marks_shown(tab) == "-, -, -"
  expect tab.texts(css("#score")) == ["2 words, with 1 check and no hints."]
}

// Every word that's shown as a dead end can't win, and so on, by the plain solver.
fn expect_true_marks(tab: BrowserTab, solutions: [List<Text>]) {
  words = words_shown(tab).map(word => word.lower_ascii())
  marks = marks_shown(tab).split_text(", ").list().map(mark => Text(mark))
  var on_course: List<List<Text>> = solutions
  for at, mark in marks {
    if mark == "on course" { on_course.retain(solution => solution[at] == words[at]) }
  }

  expect not on_course.is_empty()
  for at, mark in marks {
    if mark == "-" { continue }
    expect solutions.any(solution => solution[at] == words[at]) == (mark != "dead end")
    if mark == "clash" {
      expect not on_course.any(solution => solution[at] == words[at])
    }
  }
}

test "whatever is done in two tabs, neither shows a false mark" {
  set_time_limit(180s)
  var rng = random.new(each(0..4))
  solutions = all_solutions(atlas.entries[2].river)
  tabs = [open_tab("/?river=3"), open_tab("/?river=3")]
  words = ["dam", "owe", "awe", "mod", "mow", "dew", "woe", "ow"]
  for _ in 0..40 {
    tab = tabs[rng.below(2)]
    match rng.below(10) {
      0..=3 => if tab.is_visible("Check") and tab.is_enabled("Check") { tab.click("Check") }
      4 => if tab.is_visible("Hint") { tab.click("Hint") }
      5 if tab.is_visible("Undo") => tab.click("Undo")
      5 => if tab.is_enabled("Start over") { tab.click("Start over") }
      else => tab.type("Spring {rng.between(1, 2)}", words[rng.below(words.size)])
    }

    for either in tabs { expect_true_marks(either, solutions) }
  }
}
