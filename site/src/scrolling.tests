// The selected pool is kept in view, clear of the dock and of Start over's notice.
import random
import test_tabs { BrowserTab, css, wait }
import ./atlas
import ./measuring { are_apart, are_in_window, open_phone, scroll, selection, shows_selection }
import ./playing { first_free_letter, store_finished }
import ./reading { dead_ends_shown, is_selected }

with test_tabs

test "on a phone held sideways, a tapped letter goes into a pool that can be seen" {
  set_time_limit(120s)
  tab = open_phone("/?river=14", 844, 390)
  expect is_selected(tab, "Junction 2") and shows_selection(tab)
  scroll(tab, -2000.0)
  expect not shows_selection(tab)
  tab.tap(css(".letter", text: "A"))
  expect tab.value("Junction 2") == "a" and shows_selection(tab)
}

type Move =
  | tap_letter
  | take_back
  | type_letter
  | backspace
  | hint
  | choose_river
  | go_back
  | reload

// Returns false if the move can't be made just now.
fn make_move(tab: BrowserTab, move: Move, river: Int) -> Bool {
  match move {
    :tap_letter => {
      if tab.count(first_free_letter) == 0 { return false }
      tab.tap(first_free_letter)
    }
    :take_back => {
      if tab.count(css("[title='Take back a letter']:enabled")) == 0 { return false }
      tab.tap("Take back a letter")
    }
    :type_letter => tab.press("q")
    :backspace => tab.press("backspace")
    :hint => tab.tap("Hint")
    :choose_river | :go_back => {
      before = tab.address()
      tab.tap("Rivers")
      tab.tap(css(".chooser li:nth-child({river}) button"))
      if move == :go_back and tab.address() != before { tab.back() }
    }
    :reload => tab.reload()
  }

  true
}

test "wherever the map was scrolled to, each move brings the selected pool into view" {
  set_time_limit(180s)
  (width, height) = each((844, 390), (568, 320), (320, 568), (1280, 480), (1000, 730))
  var rng = random.new(width), moves: List<Move> = Move.all[..] + Move.all
  rng.shuffle(edit moves)
  tab = open_phone("/?river=16", width, height)
  expect shows_selection(tab)
  var left_hidden = List<Move>()
  for move in moves {
    scroll(tab, if rng.chance(0.5) { 2000.0 } else { -2000.0 })
    if not make_move(tab, move, rng.between(11, 16)) { continue }
    wait(1s)
    if not shows_selection(tab) { left_hidden.push(move) }
  }

  expect left_hidden == []
}

fn map_top(tab: BrowserTab) -> F64 { tab.bounding_box(css(".map")).y }

test "otherwise the map stays where the player scrolled it" {
  set_time_limit(120s)
  tab = open_phone("/?river=14", 844, 390)
  tab.tap("Hint")
  scroll(tab, -2000.0)
  top = map_top(tab)
  tab.tap("Shuffle")
  tab.tap("Start over")
  wait(2s)
  expect map_top(tab) == top and not shows_selection(tab)
}

test "a map that fits the window doesn't move" {
  set_time_limit(120s)
  (width, height) = each((1280, 900), (390, 844))
  tab = open_phone("/?river=14", width, height)
  top = map_top(tab)
  for move in [Move.tap_letter, :take_back, :hint, :hint] {
    expect make_move(tab, move, 14)
    expect tab.bounding_box(css(".page")).y == 0.0 and map_top(tab) == top
  }
}

test "on a phone, Check brings a dead end into view, and the whole dock fits" {
  set_time_limit(120s)
  (width, height) = each((360, 640), (844, 390))
  tab = open_phone("/?river=14", width, height)
  for (at, word, away) in [(5, "birthday", -2000.0), (3, "zoo", 2000.0)] {
    tab.tap("Hint")
    tab.type(css("#field-{at}"), word)
    scroll(tab, away)
    tab.tap("Check")
    wait(1s)
    expect dead_ends_shown(tab) == [word.upper_ascii()]
    expect tab.count(css("#pool-{at}.selected .mark")) == 1 and shows_selection(tab)
    expect are_in_window(tab, "footer button, #dead-ends s", width, height)
    expect not tab.overflows_horizontally(css("html"))

    // The focus was on Check, which is now disabled.
    tab.press("escape")
    expect tab.value(css("#field-{at}")) == ""
  }
}

test "on a phone held sideways, a bad link's message is in view, and so is the selected pool" {
  set_time_limit(120s)
  (width, height) = each((844, 390), (568, 320), (932, 430))
  tab = open_phone("/", width, height)
  store_finished(tab, atlas.entries[..13])
  tab.visit("/?map=nonsense")
  for away in [0.0, 2000.0, -2000.0] {
    if away != 0.0 {
      scroll(tab, away)
      tab.press("a")
    }

    wait(1s)
    expect map_top(tab) < 0.0 and are_in_window(tab, "header [role=alert]", width, height)
    expect shows_selection(tab) and are_apart(tab, "header [role=alert]", selection)
  }
}

fn expect_all_in_view(tab: BrowserTab, width: Int, height: Int) {
  wait(200ms)
  expect shows_selection(tab) and are_apart(tab, ".toast", selection)
  expect are_apart(tab, ".toast", "footer button")
  expect are_in_window(tab, ".toast button, footer button", width, height)
}

test "on a phone held sideways, letters can be seen after Start over, and so can Undo" {
  set_time_limit(120s)
  tab = open_phone("/?river=5", 844, 390)
  tab.tap(css(".letter", text: "I"))
  tab.tap("Start over")
  for letter in ["S", "I"] { tab.tap(css(".letter", text: letter)) }
  expect tab.value("Spring 3") == "si" and tab.is_visible("Undo")
  expect_all_in_view(tab, 844, 390)
}

test "the notice keeps off the selected pool in other rivers too" {
  set_time_limit(120s)
  (number, width, height) = each((2, 844, 390), (13, 844, 390), (8, 390, 664))
  tab = open_phone("/?river={number}", width, height)
  for button in [first_free_letter, "Start over", first_free_letter, first_free_letter] {
    tab.tap(button)
  }

  expect_all_in_view(tab, width, height)
}

const windows: List<(Int, Int)> = [
  (320, 568), (390, 844), (568, 320), (844, 390), (1000, 730), (1100, 800),
]

// Between them these have a pool to fill at the far right, and a long one just above the sea.
const rivers: List<Int> = [6, 13]

test "one notice or two keep clear of any pool that a letter goes into" {
  set_time_limit(180s)
  (width, height) = windows[each(0..windows.size)]
  number = rivers[each(0..rivers.size)]
  tab = open_phone("/?river={number}", width, height)
  for at, pool in atlas.entries[number - 1].river.pools {
    if pool.is_fixed { continue }
    for notices in 1..=2 {
      tab.press("q")
      tab.tap("Start over")
      tab.focus(css("#field-{at}"))
      scroll(tab, if notices == 1 { -2000.0 } else { 2000.0 })
      tab.press("q")
      expect tab.count(css(".toast")) == notices
      expect_all_in_view(tab, width, height)
    }

    wait(11s)
  }
}

test "the notice doesn't come over the selected pool, nor the keys take the selection under it" {
  set_time_limit(120s)
  (width, height) = each((844, 390), (568, 320), (390, 664))
  tab = open_phone("/?river={each(5, 8)}", width, height)
  tab.tap(first_free_letter)
  tab.tap("Start over")
  expect_all_in_view(tab, width, height)
  for key in "enter enter right right right right right".words() {
    tab.press(key)
    wait(200ms)
    expect are_apart(tab, ".toast", selection)
  }
}

test "Undo stays in reach for ten seconds, while letters are entered" {
  set_time_limit(120s)
  tab = open_phone("/?river=5", 844, 390)
  tab.type("Spring 3", "sip")
  tab.tap("Start over")
  tab.tap("Junction 1")
  tab.press("s")
  wait(8s)
  tab.tap("Undo")
  expect tab.value("Spring 3") == "sip" and tab.value("Junction 1") == "s"
}

test "the notice keeps clear after a check, a hint and a change of river too" {
  set_time_limit(120s)
  (width, height) = each((844, 390), (360, 640))
  tab = open_phone("/?river=14", width, height)
  tab.tap(first_free_letter)
  tab.tap("Start over")
  tab.type("Junction 2", "birthday")
  for buttons in [["Check"][..], ["Hint"], ["Rivers", "8. The Long Wade"]] {
    scroll(tab, -2000.0)
    for button in buttons { tab.tap(button) }
    expect_all_in_view(tab, width, height)
  }
}
