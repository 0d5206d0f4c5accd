// Pressing one spot of the dock again and again, as a player does who wants several hints.
import test_tabs { BrowserTab, css, open_tab }
import ./reading { words_shown }

with test_tabs

// Clicks wherever the pointer was left.
fn click_again(tab: BrowserTab) {
  tab.pointer_down()
  tab.pointer_up()
}

test "three clicks on Hint spell a word, and a fourth leaves the river finished" {
  set_time_limit(120s)
  (width, height) = each((1280, 800), (1920, 1080), (844, 390), (390, 844), (360, 640))
  tab = open_tab("/?river=3")
  tab.resize(width, height)
  tab.type("Spring 1", "woe")
  hint = tab.bounding_box("Hint")
  tab.point_at("Hint", hint.width / 2.0, hint.height / 2.0)
  for start in ["D", "DA", "DAM", "DAM"] {
    click_again(tab)
    expect words_shown(tab) == ["WOE", start, "MEADOW"]
  }

  expect tab.address() == "/?river=3" and tab.texts(css("#score")) == ["2 words, with 3 hints."]
}

test "three clicks on Hint keep the two words that are there" {
  set_time_limit(120s)
  tab = open_tab("/?river=11")
  tab.type("Spring 2", "toe")
  tab.type("Junction 1", "towel")
  hint = tab.bounding_box("Hint")
  tab.point_at("Hint", hint.width / 2.0, hint.height / 2.0)
  for _ in 0..3 { click_again(tab) }
  expect words_shown(tab) == ["OWL", "TOE", "TOWEL", "ELM", "RAIN", "", "WATERMELON"]
}
