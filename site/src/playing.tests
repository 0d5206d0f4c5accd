// Helpers that play the page.
import json
import test_tabs { BrowserTab, css }
import ./atlas { Entry }
import ./logbook { Logbook }
import ./reading { advice_shown, words_shown }
import ./river { River }

// The first letter in the tray that the word isn't using yet.
pub const first_free_letter = css(".letter:nth-child(1 of :enabled)")

pub fn press_each(tab: BrowserTab, keys: Str) {
  for key in keys.words() { tab.press(key) }
}

// Types each word into the pool that's named with it.
pub fn fill(tab: BrowserTab, entries: [(Str, Str)]) {
  for (pool, word) in entries { tab.type(pool, word) }
}

// Types a river's own answers, upstream first.
pub fn type_answers(tab: BrowserTab, river: River) {
  for at, pool in river.pools {
    if not pool.is_fixed { tab.type(css("#field-{at}"), pool.answer) }
  }
}

// Types the solution of river 11. To stop short of the sea, pass just the start of its last word.
pub fn solve_picnic_forks(tab: BrowserTab, last_word: Str = "marine") {
  fill(tab, [
    ("Spring 2", "toe"),
    ("Junction 1", "towel"),
    ("Spring 3", "elm"),
    ("Junction 2", last_word),
  ])
}

// Takes hints until the end, and returns the words that are then in the pools.
pub fn finish_by_hints(tab: BrowserTab, most_hints: Int = 30) -> List<Text> {
  for _ in 0..most_hints {
    if tab.is_visible("Hint") { tab.click("Hint") }
  }

  expect advice_shown(tab) == "The river has reached the sea!"
  words_shown(tab)
}

// Saves a logbook in which just these rivers are finished.
pub fn store_finished(tab: BrowserTab, entries: [Entry]) {
  var log = Logbook()
  for entry in entries {
    for at, pool in entry.river.pools { log.enter(entry.river, at, pool.answer) }
  }

  tab.store(:local, "logbook", json.encode(log))
}
