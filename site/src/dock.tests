import test_tabs { BrowserTab, css, open_tab }
import ./reading { advice_shown, words_shown }

with test_tabs

fn tray(tab: BrowserTab) -> Text { tab.texts(css(".letter")).join("") }

fn spent(tab: BrowserTab) -> Text { tab.texts(css(".letter:disabled")).join("") }

test "a word can be spelled from the tray, and taken back" {
  tab = open_tab("/?river=11")
  tab.click("Spring 2")

  // These are WATERMELON and the sandbars I and O, less RAIN and OWL.
  expect tray(tab) == "EEMOT"
  expect advice_shown(tab) == "Choose 3 of these letters that make a word."
  for letter in ["T", "O"] { tab.click(css(".letter", text: letter)) }
  tab.click(css(".letter:first-child"))
  expect words_shown(tab)[1] == "TOE" and spent(tab) == "EOT"
  expect advice_shown(tab) == "TOE is flowing. On to the next pool!"
  tab.click("Take back a letter")
  expect words_shown(tab)[1] == "TO" and spent(tab) == "OT"
}

test "shuffling changes only the order of the letters" {
  tab = open_tab("/?river=11")
  tab.click("Spring 2")
  before = tray(tab)
  tab.click("Shuffle")
  expect tray(tab) != before and tray(tab).bytes.sorted() == before.bytes
}

test "a fixed pool has no tray" {
  tab = open_tab("/?river=11")
  tab.click("Spring 1")
  expect tray(tab) == "" and advice_shown(tab) == "OWL is fixed. Pick another pool to fill."
}
