import test_tabs { css, open_tab, role }
import ./playing { finish_by_hints }
import ./reading { words_shown }

with test_tabs

test "the atlas marks and counts the finished rivers, and opens any other" {
  tab = open_tab("/?river=4")
  tab.type("Junction 1", "stream")
  tab.visit("/?river=1")
  tab.type("Junction 1", "parrot")
  tab.click("Rivers")
  expect tab.texts(css("#tally")) == ["1 of 16 at the sea"]
  expect tab.texts(css(".finished")) == ["4. Sandy Burn (finished)"]
  tab.click("2. Gutter Beck")
  expect words_shown(tab) == ["TAP", "", "SEAPORT"] and tab.count(role(:dialog)) == 0
  tab.back()
  expect words_shown(tab) == ["TEA", "RIP", "PARROT"]
}

test "today's river is the same in another browser" {
  (tab, other) = (open_tab("/"), open_tab("/", browser: "phone"))
  for it in [tab, other] {
    it.click("Rivers")
    it.click(css(".beyond .river"))
  }

  expect tab.address().starts_with("/?day=") and words_shown(tab).size == 7
  expect words_shown(tab) == words_shown(other)
}

test "an uncharted river has as many springs as promised, and can be finished" {
  tab = open_tab("/")
  for (grade, springs) in [("Brook", 3), ("Stream", 4), ("Torrent", 5)] {
    tab.click("Rivers")
    tab.click(grade)
    expect tab.count(css(".source")) == springs
  }

  _ = finish_by_hints(tab, most_hints: 40)
}

test "a river made from a word hides it, and reaches a friend by its address" {
  tab = open_tab("/")
  tab.click("Rivers")
  tab.type("Your word", " Birthday ")
  tab.click("Split it")
  friend = open_tab(tab.address(), browser: "friend")
  expect words_shown(friend) == words_shown(tab) and words_shown(friend).last() == ""
  expect finish_by_hints(friend).last() == "BIRTHDAY"
}

test "a word that can't be used is explained" {
  tab = open_tab("/")
  tab.click("Rivers")
  for (word, reason) in [
    ("", "Try one word of 5 to 9 letters."),
    ("sea", "Try one word of 5 to 9 letters."),
    ("sea dog", "Try one word of 5 to 9 letters."),
    ("tearip", "TEARIP isn’t in the word list."),
    ("fuzzy", "No way was found to split FUZZY. Try another word."),
  ] {
    tab.type("Your word", word)
    tab.click("Split it")
    expect tab.texts(css("dialog [role=alert]")) == [reason]
  }

  expect words_shown(tab) == ["TEA", "RIP", ""]
}
