import random
import test_tabs { BrowserTab, css, wait }
import ./atlas
import ./measuring {
  are_apart, are_in_window, open_phone, overlap, scroll, selection, shows_selection,
}
import ./playing { fill, first_free_letter, store_finished, type_answers }
import ./reading { dead_ends_shown, is_selected, other_words_shown }

with test_tabs

test "on a phone held sideways, a tapped letter goes into a pool that can be seen" {
  set_time_limit(120s)
  tab = open_phone("/?river=14", 844, 390)
  expect is_selected(tab, "Junction 2") and shows_selection(tab)
  scroll(tab, -2000.0)
  expect not shows_selection(tab)
  tab.tap(css(".letter", text: "A"))
  expect tab.value("Junction 2") == "a" and shows_selection(tab)
}

type Move =
  | tap_letter
  | take_back
  | type_letter
  | backspace
  | hint
  | choose_river
  | go_back
  | reload

// Returns false if the move can't be made just now.
fn make_move(tab: BrowserTab, move: Move, river: Int) -> Bool {
  match move {
    :tap_letter => {
      if tab.count(first_free_letter) == 0 { return false }
      tab.tap(first_free_letter)
    }
    :take_back => {
      if tab.count(css("[title='Take back a letter']:enabled")) == 0 { return false }
      tab.tap("Take back a letter")
    }
    :type_letter => tab.press("q")
    :backspace => tab.press("backspace")
    :hint => tab.tap("Hint")
    :choose_river | :go_back => {
      before = tab.address()
      tab.tap("Rivers")
      tab.tap(css(".chooser li:nth-child({river}) button"))
      if move == :go_back and tab.address() != before { tab.back() }
    }
    :reload => tab.reload()
  }

  true
}

test "wherever the map was scrolled to, each move brings the selected pool into view" {
  set_time_limit(180s)
  (width, height) = each((844, 390), (568, 320), (320, 568), (1280, 480), (1000, 730))
  var rng = random.new(width), moves: List<Move> = Move.all[..] + Move.all
  rng.shuffle(edit moves)
  tab = open_phone("/?river=16", width, height)
  expect shows_selection(tab)
  var left_hidden = List<Move>()
  for move in moves {
    scroll(tab, if rng.chance(0.5) { 2000.0 } else { -2000.0 })
    if not make_move(tab, move, rng.between(11, 16)) { continue }
    wait(1s)
    if not shows_selection(tab) { left_hidden.push(move) }
  }

  expect left_hidden == []
}

fn map_top(tab: BrowserTab) -> F64 { tab.bounding_box(css(".map")).y }

test "otherwise the map stays where the player scrolled it" {
  set_time_limit(120s)
  tab = open_phone("/?river=14", 844, 390)
  tab.tap("Hint")
  scroll(tab, -2000.0)
  top = map_top(tab)
  tab.tap("Shuffle")
  tab.tap("Start over")
  wait(2s)
  expect map_top(tab) == top and not shows_selection(tab)
}

test "a map that fits the window doesn't move" {
  set_time_limit(120s)
  (width, height) = each((1280, 900), (390, 844))
  tab = open_phone("/?river=14", width, height)
  top = map_top(tab)
  for move in [Move.tap_letter, :take_back, :hint, :hint] {
    expect make_move(tab, move, 14)
    expect tab.bounding_box(css(".page")).y == 0.0 and map_top(tab) == top
  }
}

test "on a phone, Check brings a dead end into view, and the whole dock fits" {
  set_time_limit(120s)
  (width, height) = each((360, 640), (844, 390))
  tab = open_phone("/?river=14", width, height)
  for (at, word, away) in [(5, "birthday", -2000.0), (3, "zoo", 2000.0)] {
    tab.tap("Hint")
    tab.type(css("#field-{at}"), word)
    scroll(tab, away)
    tab.tap("Check")
    wait(1s)
    expect dead_ends_shown(tab) == [word.upper_ascii()]
    expect tab.count(css("#pool-{at}.selected .mark")) == 1 and shows_selection(tab)
    expect are_in_window(tab, "footer button, #dead-ends s", width, height)
    expect not tab.overflows_horizontally(css("html"))

    // The focus was on Check, which is now disabled.
    tab.press("escape")
    expect tab.value(css("#field-{at}")) == ""
  }
}

test "a long list of dead ends keeps to one line, which has the newest" {
  set_time_limit(120s)
  tab = open_phone("/?river=14", 360, 640)
  for word in ["birthday", "mountain", "umbrella", "sandwich"] {
    tab.type("Junction 2", word)
    tab.tap("Check")
  }

  line = tab.bounding_box(css("#dead-ends"))
  words = tab.bounding_boxes(css("#dead-ends s"))
  expect line.height < 20.0 and words.map(word => overlap(word, line)) == [true, true, false, false]
  expect dead_ends_shown(tab)[..2] == ["SANDWICH", "UMBRELLA"]
}

test "marks stay on the screen, and cover no letter or note" {
  set_time_limit(120s)
  (width, height) = each((320, 900), (1280, 800))
  tab = open_phone("/?day=2027-01-10", width, height)
  for (at, word) in [(0, "pile"), (2, "slope"), (3, "hi"), (5, "jumpy")] {
    tab.type(css("#field-{at}"), word)
  }

  tab.tap("Check")
  wait(1s)
  expect tab.count(css(".mark")) == 4 and are_in_window(tab, ".mark", width, height)
  expect are_apart(tab, ".mark", ".tile, .sandbar, .notes p")
}

test "on a phone held sideways, a bad link's message is in view, and so is the selected pool" {
  set_time_limit(120s)
  (width, height) = each((844, 390), (568, 320), (932, 430))
  tab = open_phone("/", width, height)
  store_finished(tab, atlas.entries[..13])
  tab.visit("/?map=nonsense")
  for away in [0.0, 2000.0, -2000.0] {
    if away != 0.0 {
      scroll(tab, away)
      tab.press("a")
    }

    wait(1s)
    expect map_top(tab) < 0.0 and are_in_window(tab, "header [role=alert]", width, height)
    expect shows_selection(tab) and are_apart(tab, "header [role=alert]", selection)
  }
}

test "the rainbow is below the heading, and the house is off the sun" {
  set_time_limit(120s)
  number = each(3, 16)
  tab = open_phone("/?river={number}", 1280, 800)
  type_answers(tab, atlas.entries[number - 1].river)
  for (width, height) in [(1280, 800), (1920, 1080), (844, 390), (390, 844), (320, 568)] {
    tab.resize(width, height)
    wait(1s)
    expect are_apart(tab, ".rainbow", "header") and are_apart(tab, ".source-gutter", ".sun")
  }
}

// The pool's tiles are between the window's top and the dock. In a finished river it may have no
// ring.
fn shows_pool(tab: BrowserTab, at: Int) -> Bool {
  tiles = tab.bounding_box(css("#pool-{at} .tiles"))
  tiles.y >= 0.0 and tiles.y + tiles.height <= tab.bounding_box(css("footer")).y
}

// Leaves river 15 with just its last pool to fill.
fn open_cats_paw(width: Int, height: Int) -> BrowserTab {
  tab = open_phone("/?river=15", width, height)
  fill(tab, [("Spring 3", "one"), ("Junction 1", "ocean")])
  tab
}

test "on a phone, the other words and the buttons are in view, below the pool that was just filled" {
  set_time_limit(120s)
  (width, height) = each((360, 640), (844, 390))
  tab = open_cats_paw(width, height)
  tab.type("Junction 2", "coastlin")
  scroll(tab, -2000.0)
  tab.tap(css(".letter:enabled"))
  wait(1s)
  expect other_words_shown(tab)
    == "Instead of COASTLINE: SPECIALTY, ATHLETICS, CONTRAILS, PARTICLES, SECTIONAL, SIMULCAST and 1 more."
  expect are_in_window(tab, "#other-words, footer button", width, height) and shows_pool(tab, 4)
  expect are_apart(tab, "#other-words", "#advice, #score, footer button")
  expect not tab.overflows_horizontally(css("html"))
  tab.tap("Spring 1")
  expect other_words_shown(tab) == "Pick one of your own words to see what else could go there."
  tab.tap("Next river")
  expect other_words_shown(tab) == ""
}

test "the arrow keys don't leave a pool under the other words" {
  set_time_limit(120s)
  (width, height) = each((360, 640), (320, 568), (844, 390))
  tab = open_cats_paw(width, height)
  tab.type("Junction 2", "coastline")
  wait(1s)
  for at in 0..5 {
    scroll(tab, -2000.0)
    tab.press("right")
    wait(1s)
    expect shows_pool(tab, at)
  }
}

test "the other words don't make a page scroll that fitted a large window" {
  set_time_limit(120s)
  tab = open_cats_paw(1280, 800)
  tab.type("Junction 2", "coastline")
  expect other_words_shown(tab) != "" and tab.bounding_box(css(".page")).height == 800.0
}
