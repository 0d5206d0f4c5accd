// Where the dock puts things. It has to fit the window, and keep still under a player who presses
// one spot again and again for several hints.
import random
import test_tabs { BoundingBox, BrowserTab, css, open_tab, wait }
import ./atlas
import ./measuring { are_apart, are_in_window, open_phone, overlap, scroll }
import ./playing { fill, first_free_letter, solve_picnic_forks }
import ./reading { dead_ends_shown, other_words_shown, words_shown }

with test_tabs

// Clicks wherever the pointer was left. The page would ignore a quick click on a different button.
fn click_again(tab: BrowserTab) {
  wait(1s)
  tab.pointer_down()
  tab.pointer_up()
}

test "three clicks on Hint spell a word, and a fourth leaves the river finished" {
  set_time_limit(120s)
  (width, height) = each((1280, 800), (1920, 1080), (844, 390), (390, 844), (360, 640))
  tab = open_tab("/?river=3")
  tab.resize(width, height)
  tab.type("Spring 1", "woe")
  hint = tab.bounding_box("Hint")
  tab.point_at("Hint", hint.width / 2.0, hint.height / 2.0)
  for start in ["D", "DA", "DAM", "DAM"] {
    click_again(tab)
    expect words_shown(tab) == ["WOE", start, "MEADOW"]
  }

  expect tab.address() == "/?river=3" and tab.texts(css("#score")) == ["2 words, with 3 hints."]
}

test "three clicks on Hint keep the two words that are there" {
  set_time_limit(120s)
  tab = open_tab("/?river=11")
  tab.type("Spring 2", "toe")
  tab.type("Junction 1", "towel")
  hint = tab.bounding_box("Hint")
  tab.point_at("Hint", hint.width / 2.0, hint.height / 2.0)
  for _ in 0..3 { click_again(tab) }
  expect words_shown(tab) == ["OWL", "TOE", "TOWEL", "ELM", "RAIN", "", "WATERMELON"]
}

// The dock has a layout for each of these widths, and its rows wrap differently in each.
const windows: List<(Int, Int)> = [
  (280, 653), (320, 568), (390, 844), (568, 320), (667, 375), (844, 390), (1280, 800),
]

test "Hint keeps its place until the river is finished, and then no button takes it" {
  set_time_limit(180s)
  (width, height) = windows[each(0..windows.size)]
  number = each(5, 15)
  tab = open_phone("/?river={number}", width, height)

  // A fixed pool has no tray. The first hints replace these words, and list any dead ends.
  for at, pool in atlas.entries[number - 1].river.pools {
    if not pool.is_fixed { tab.type(css("#field-{at}"), "zoo") }
  }

  tab.focus("Spring 1")
  place = tab.bounding_box("Hint")
  for _ in 0..30 {
    if not tab.is_visible("Hint") { break }

    // The page scrolls by whole pixels, so at its end the dock may be off by part of one.
    now = tab.bounding_box("Hint")
    expect BoundingBox { ..now, y: place.y } == place and (now.y - place.y).abs() < 1.0
    tab.tap("Hint")
  }

  expect tab.is_visible("Next river")
  expect not tab.bounding_boxes(css("footer button")).any(button => overlap(button, place))
}

fn tap_clear_of_start_over(tab: BrowserTab, button: Str) {
  place = tab.bounding_box(button)
  tab.tap(button)
  expect not overlap(tab.bounding_box("Start over"), place)
}

test "Start over never comes to where another of the dock's buttons was just pressed" {
  set_time_limit(180s)
  (width, height) = windows[each(0..windows.size)]
  var rng = random.new(width)
  tab = open_phone("/?river=11", width, height)

  // Check goes to a pool with another tray, and later a letter finishes the river.
  tab.type("Spring 2", "met")
  tab.tap("Spring 1")
  tap_clear_of_start_over(tab, "Check")
  solve_picnic_forks(tab, last_word: "marin")
  for button in [first_free_letter, "Next river"] { tap_clear_of_start_over(tab, button) }

  buttons = [first_free_letter, "Shuffle", "Take back a letter", "Check", "Hint", "Next river"]
  for _ in 0..20 {
    ready = buttons.filter(button => tab.is_visible(button) and tab.is_enabled(button))
    tap_clear_of_start_over(tab, ready[rng.below(ready.size)])
  }
}

// A browser gives a finger's tap to a button that's near it, if there's none right there.
test "a tap too many at either edge of Hint leaves the river finished" {
  set_time_limit(120s)
  tab = open_phone("/?river=1", 390, 844)
  tab.type("Junction 1", "pirat")
  (page, hint) = (tab.bounding_box(css(".page")), tab.bounding_box("Hint"))
  x = hint.x + each(1.0, hint.width - 1.0)
  for _ in 0..2 {
    wait(1s)
    tab.finger_down(css(".page"), x, hint.y - page.y + hint.height / 2.0)
    tab.finger_up()
    expect tab.address() == "/?river=1" and words_shown(tab) == ["TEA", "RIP", "PIRATE"]
  }
}

test "a long list of dead ends keeps to one line, which has the newest" {
  set_time_limit(120s)
  tab = open_phone("/?river=14", 360, 640)
  for word in ["birthday", "mountain", "umbrella", "sandwich"] {
    tab.type("Junction 2", word)
    tab.tap("Check")
  }

  line = tab.bounding_box(css("#dead-ends"))
  words = tab.bounding_boxes(css("#dead-ends s"))
  expect line.height < 20.0 and words.map(word => overlap(word, line)) == [true, true, false, false]
  expect dead_ends_shown(tab)[..2] == ["SANDWICH", "UMBRELLA"]
}

// The pool's tiles are between the window's top and the dock. In a finished river it may have no
// ring.
fn shows_pool(tab: BrowserTab, at: Int) -> Bool {
  tiles = tab.bounding_box(css("#pool-{at} .tiles"))
  tiles.y >= 0.0 and tiles.y + tiles.height <= tab.bounding_box(css("footer")).y
}

// Leaves river 15 with just its last pool to fill.
fn open_cats_paw(width: Int, height: Int) -> BrowserTab {
  tab = open_phone("/?river=15", width, height)
  fill(tab, [("Spring 3", "one"), ("Junction 1", "ocean")])
  tab
}

test "on a phone, the other words and the buttons are in view, below the pool that was just filled" {
  set_time_limit(120s)
  (width, height) = each((360, 640), (844, 390))
  tab = open_cats_paw(width, height)
  tab.type("Junction 2", "coastlin")
  scroll(tab, -2000.0)
  tab.tap(css(".letter:enabled"))
  wait(1s)
  expect other_words_shown(tab)
    == "Instead of COASTLINE: SPECIALTY, ATHLETICS, CONTRAILS, PARTICLES, SECTIONAL, SIMULCAST and 1 more."
  expect are_in_window(tab, "#other-words, footer button", width, height) and shows_pool(tab, 4)
  expect are_apart(tab, "#other-words", "#advice, #score, footer button")
  expect not tab.overflows_horizontally(css("html"))
  tab.tap("Spring 1")
  expect other_words_shown(tab) == "Pick one of your own words to see what else could go there."
  tab.tap("Next river")
  expect other_words_shown(tab) == ""
}

test "the arrow keys don't leave a pool under the other words" {
  set_time_limit(120s)
  (width, height) = each((360, 640), (320, 568), (844, 390))
  tab = open_cats_paw(width, height)
  tab.type("Junction 2", "coastline")
  wait(1s)
  for at in 0..5 {
    scroll(tab, -2000.0)
    tab.press("right")
    wait(1s)
    expect shows_pool(tab, at)
  }
}

test "the other words don't make a page scroll that fitted a large window" {
  set_time_limit(120s)
  tab = open_cats_paw(1280, 800)
  tab.type("Junction 2", "coastline")
  expect other_words_shown(tab) != "" and tab.bounding_box(css(".page")).height == 800.0
}
