import test_tabs { css, open_tab, role }
import ./reading { advice_shown, words_shown }

with test_tabs

test "the page opens at the first unfinished river, and stays there when it's finished" {
  tab = open_tab("/")
  expect tab.texts(css("h2")) == ["1. Plughole Brook"] and words_shown(tab) == ["TEA", "RIP", ""]
  tab.type("Junction 1", "pirate")
  expect advice_shown(tab) == "The river has reached the sea!"
  tab.reload()
  expect tab.texts(css("h2")) == ["2. Gutter Beck"]
}

test "words outlast a reload, and a visit to another river" {
  tab = open_tab("/?river=3")
  tab.type("Spring 2", "ow")
  tab.visit("/?river=2")
  expect words_shown(tab) == ["TAP", "", "SEAPORT"]
  tab.visit("/?river=3")
  tab.reload()
  expect words_shown(tab) == ["", "OW", "MEADOW"]
}

test "two tabs on one river keep each other's words" {
  (first, second) = (open_tab("/?river=3"), open_tab("/?river=3"))
  first.type("Spring 1", "mad")
  second.type("Spring 2", "woe")
  expect words_shown(first) == ["MAD", "WOE", "MEADOW"]
  expect advice_shown(second) == "The river has reached the sea!"
}

test "the game can be played when nothing can be saved" {
  tab = open_tab("/?river=3")
  tab.set_storage_full(true)
  tab.type("Spring 1", "mad")
  tab.type("Spring 2", "woe")
  expect advice_shown(tab) == "The river has reached the sea!"
}

test "a broken link says so, and offers a river anyway" {
  tab = open_tab("/?map=nonsense")
  expect tab.has_text(role(:alert), "That link doesn’t lead to a river")
  expect words_shown(tab) == ["TEA", "RIP", ""]
  tab.visit("/?river=1")
  expect not tab.has_text(css("header"), "That link")
}
