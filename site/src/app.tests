import test_tabs { css, open_tab }

with test_tabs

test "a dry junction shows what's missing and what's left over, until it flows" {
  tab = open_tab("/")
  tab.type("Spring 2", "tie")
  tab.type("Junction 1", "towel")
  expect tab.texts(css("#pool-2 .notes p")) == ["missing O", "left over I"]
  tab.type("Spring 2", "toe")
  expect tab.count(css("#pool-2.wet")) == 1 and tab.count(css("#pool-2 .notes")) == 0
}

test "a pool keeps only letters, and only as many as fit" {
  tab = open_tab("/")
  tab.type("Spring 2", "T 0-o,ES")
  expect tab.value("Spring 2") == "toe"
  expect tab.texts(css("#pool-1 .tile")) == ["T", "O", "E"]
}
