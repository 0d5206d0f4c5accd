// The notice that offers to undo Start over, and what it has to keep clear of.
import test_tabs { BrowserTab, css, wait }
import ./measuring { are_apart, are_in_window, open_phone, selection, shows_selection }

with test_tabs

const first_letter = css(".letter:nth-child(1 of :enabled)")

fn expect_all_in_view(tab: BrowserTab, width: Int, height: Int) {
  wait(200ms)
  expect shows_selection(tab) and are_apart(tab, ".toast", selection)
  expect are_apart(tab, ".toast", "footer button")
  expect are_in_window(tab, ".toast button, footer button", width, height)
}

test "on a phone held sideways, letters can be seen after Start over, and so can Undo" {
  set_time_limit(120s)
  tab = open_phone("/?river=5", 844, 390)
  tab.tap(css(".letter", text: "I"))
  tab.tap("Start over")
  for letter in ["S", "I"] { tab.tap(css(".letter", text: letter)) }
  expect tab.value("Spring 3") == "si" and tab.is_visible("Undo")
  expect_all_in_view(tab, 844, 390)
}

test "the notice keeps off the selected pool in other rivers too" {
  set_time_limit(120s)
  (number, width, height) = each((2, 844, 390), (13, 844, 390), (8, 390, 664))
  tab = open_phone("/?river={number}", width, height)
  for button in [first_letter, "Start over", first_letter, first_letter] { tab.tap(button) }
  expect_all_in_view(tab, width, height)
}
