// Pressing one spot of the dock again and again, as a player does who wants several hints.
import random
import test_tabs { BoundingBox, BrowserTab, css, open_tab, wait }
import ./atlas
import ./measuring { open_phone, overlap }
import ./playing { first_free_letter, solve_picnic_forks }
import ./reading { words_shown }

with test_tabs

// Clicks wherever the pointer was left. The page would ignore a quick click on a different button.
fn click_again(tab: BrowserTab) {
  wait(1s)
  tab.pointer_down()
  tab.pointer_up()
}

test "three clicks on Hint spell a word, and a fourth leaves the river finished" {
  set_time_limit(120s)
  (width, height) = each((1280, 800), (1920, 1080), (844, 390), (390, 844), (360, 640))
  tab = open_tab("/?river=3")
  tab.resize(width, height)
  tab.type("Spring 1", "woe")
  hint = tab.bounding_box("Hint")
  tab.point_at("Hint", hint.width / 2.0, hint.height / 2.0)
  for start in ["D", "DA", "DAM", "DAM"] {
    click_again(tab)
    expect words_shown(tab) == ["WOE", start, "MEADOW"]
  }

  expect tab.address() == "/?river=3" and tab.texts(css("#score")) == ["2 words, with 3 hints."]
}

test "three clicks on Hint keep the two words that are there" {
  set_time_limit(120s)
  tab = open_tab("/?river=11")
  tab.type("Spring 2", "toe")
  tab.type("Junction 1", "towel")
  hint = tab.bounding_box("Hint")
  tab.point_at("Hint", hint.width / 2.0, hint.height / 2.0)
  for _ in 0..3 { click_again(tab) }
  expect words_shown(tab) == ["OWL", "TOE", "TOWEL", "ELM", "RAIN", "", "WATERMELON"]
}

// The dock has a layout for each of these widths, and its rows wrap differently in each.
const windows: List<(Int, Int)> = [
  (280, 653), (320, 568), (390, 844), (568, 320), (667, 375), (844, 390), (1280, 800),
]

test "Hint keeps its place until the river is finished, and then no button takes it" {
  set_time_limit(180s)
  (width, height) = windows[each(0..windows.size)]
  number = each(5, 15)
  tab = open_phone("/?river={number}", width, height)

  // A fixed pool has no tray. The first hints replace these words, and list any dead ends.
  for at, pool in atlas.entries[number - 1].river.pools {
    if not pool.is_fixed { tab.type(css("#field-{at}"), "zoo") }
  }

  tab.focus("Spring 1")
  place = tab.bounding_box("Hint")
  for _ in 0..30 {
    if not tab.is_visible("Hint") { break }

    // The page scrolls by whole pixels, so at its end the dock may be off by part of one.
    now = tab.bounding_box("Hint")
    expect BoundingBox { ..now, y: place.y } == place and (now.y - place.y).abs() < 1.0
    tab.tap("Hint")
  }

  expect tab.is_visible("Next river")
  expect not tab.bounding_boxes(css("footer button")).any(button => overlap(button, place))
}

fn tap_clear_of_start_over(tab: BrowserTab, button: Str) {
  place = tab.bounding_box(button)
  tab.tap(button)
  expect not overlap(tab.bounding_box("Start over"), place)
}

test "Start over never comes to where another of the dock's buttons was just pressed" {
  set_time_limit(180s)
  (width, height) = windows[each(0..windows.size)]
  var rng = random.new(width)
  tab = open_phone("/?river=11", width, height)

  // Check goes to a pool with another tray, and later a letter finishes the river.
  tab.type("Spring 2", "met")
  tab.tap("Spring 1")
  tap_clear_of_start_over(tab, "Check")
  solve_picnic_forks(tab, last_word: "marin")
  for button in [first_free_letter, "Next river"] { tap_clear_of_start_over(tab, button) }

  buttons = [first_free_letter, "Shuffle", "Take back a letter", "Check", "Hint", "Next river"]
  for _ in 0..20 {
    ready = buttons.filter(button => tab.is_visible(button) and tab.is_enabled(button))
    tap_clear_of_start_over(tab, ready[rng.below(ready.size)])
  }
}

// A browser gives a finger's tap to a button that's near it, if there's none right there.
test "a tap too many at either edge of Hint leaves the river finished" {
  set_time_limit(120s)
  tab = open_phone("/?river=1", 390, 844)
  tab.type("Junction 1", "pirat")
  (page, hint) = (tab.bounding_box(css(".page")), tab.bounding_box("Hint"))
  x = hint.x + each(1.0, hint.width - 1.0)
  for _ in 0..2 {
    wait(1s)
    tab.finger_down(css(".page"), x, hint.y - page.y + hint.height / 2.0)
    tab.finger_up()
    expect tab.address() == "/?river=1" and words_shown(tab) == ["TEA", "RIP", "PIRATE"]
  }
}

test "one Enter too many on Hint leaves the river finished too" {
  tab = open_tab("/?river=1")
  tab.type("Junction 1", "pirat")
  tab.press_in("Hint", "enter")
  tab.press("enter")
  expect tab.address() == "/?river=1" and words_shown(tab) == ["TEA", "RIP", "PIRATE"]
  expect tab.is_focused("Next river")
}
