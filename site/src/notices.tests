// The notice that offers to undo Start over, and what it has to keep clear of.
import test_tabs { BrowserTab, css, wait }
import ./atlas
import ./measuring { are_apart, are_in_window, open_phone, scroll, selection, shows_selection }
import ./playing { first_free_letter }

with test_tabs

fn expect_all_in_view(tab: BrowserTab, width: Int, height: Int) {
  wait(200ms)
  expect shows_selection(tab) and are_apart(tab, ".toast", selection)
  expect are_apart(tab, ".toast", "footer button")
  expect are_in_window(tab, ".toast button, footer button", width, height)
}

test "on a phone held sideways, letters can be seen after Start over, and so can Undo" {
  set_time_limit(120s)
  tab = open_phone("/?river=5", 844, 390)
  tab.tap(css(".letter", text: "I"))
  tab.tap("Start over")
  for letter in ["S", "I"] { tab.tap(css(".letter", text: letter)) }
  expect tab.value("Spring 3") == "si" and tab.is_visible("Undo")
  expect_all_in_view(tab, 844, 390)
}

test "the notice keeps off the selected pool in other rivers too" {
  set_time_limit(120s)
  (number, width, height) = each((2, 844, 390), (13, 844, 390), (8, 390, 664))
  tab = open_phone("/?river={number}", width, height)
  for button in [first_free_letter, "Start over", first_free_letter, first_free_letter] {
    tab.tap(button)
  }

  expect_all_in_view(tab, width, height)
}

const windows: List<(Int, Int)> = [
  (320, 568), (390, 844), (568, 320), (844, 390), (1000, 730), (1100, 800),
]

// Between them these have a pool to fill at the far right, and a long one just above the sea.
const rivers: List<Int> = [6, 13]

test "one notice or two keep clear of any pool that a letter goes into" {
  set_time_limit(180s)
  (width, height) = windows[each(0..windows.size)]
  number = rivers[each(0..rivers.size)]
  tab = open_phone("/?river={number}", width, height)
  for at, pool in atlas.entries[number - 1].river.pools {
    if pool.is_fixed { continue }
    for notices in 1..=2 {
      tab.press("q")
      tab.tap("Start over")
      tab.focus(css("#field-{at}"))
      scroll(tab, if notices == 1 { -2000.0 } else { 2000.0 })
      tab.press("q")
      expect tab.count(css(".toast")) == notices
      expect_all_in_view(tab, width, height)
    }

    wait(11s)
  }
}

test "the notice doesn't come over the selected pool, nor the keys take the selection under it" {
  set_time_limit(120s)
  (width, height) = each((844, 390), (568, 320), (390, 664))
  tab = open_phone("/?river={each(5, 8)}", width, height)
  tab.tap(first_free_letter)
  tab.tap("Start over")
  expect_all_in_view(tab, width, height)
  for key in "enter enter right right right right right".words() {
    tab.press(key)
    wait(200ms)
    expect are_apart(tab, ".toast", selection)
  }
}

test "Undo stays in reach for ten seconds, while letters are entered" {
  set_time_limit(120s)
  tab = open_phone("/?river=5", 844, 390)
  tab.type("Spring 3", "sip")
  tab.tap("Start over")
  tab.tap("Junction 1")
  tab.press("s")
  wait(8s)
  tab.tap("Undo")
  expect tab.value("Spring 3") == "sip" and tab.value("Junction 1") == "s"
}

test "the notice keeps clear after a check, a hint and a change of river too" {
  set_time_limit(120s)
  (width, height) = each((844, 390), (360, 640))
  tab = open_phone("/?river=14", width, height)
  tab.tap(first_free_letter)
  tab.tap("Start over")
  tab.type("Junction 2", "birthday")
  for buttons in [["Check"][..], ["Hint"], ["Rivers", "8. The Long Wade"]] {
    scroll(tab, -2000.0)
    for button in buttons { tab.tap(button) }
    expect_all_in_view(tab, width, height)
  }
}
