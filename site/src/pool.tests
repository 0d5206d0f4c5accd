import test_tabs { BrowserTab, css, open_tab, wait }
import ./measuring { are_apart, are_in_window, open_phone }

with test_tabs

fn notes(tab: BrowserTab, at: Int) -> List<Text> { tab.texts(css("#pool-{at} .notes p")) }

test "the notes follow each letter as it's typed" {
  tab = open_tab("/?river=4")
  expect tab.texts(css(".sandbar")) == ["Sandbar: −L"]
  expect notes(tab, 2) == ["left over A E M R S T"]
  tab.type("Junction 1", "mel")
  expect notes(tab, 2) == ["missing L", "left over A R S T"]
  tab.type("Junction 1", "mass")
  expect notes(tab, 2) == ["missing S", "left over E R T"]
}

test "a fixed junction lists what its streams still have to bring, with repeats" {
  tab = open_tab("/?river=7")
  expect notes(tab, 4) == ["missing A A E F L L R T W"]
  tab.type("Spring 1", "lax")
  expect notes(tab, 4) == ["missing A E F L R T W", "left over X"]
}

test "the right letters in the wrong order are marked, and stay dry" {
  tab = open_tab("/?river=1")
  tab.type("Junction 1", "tearip")
  expect notes(tab, 2) == [] and tab.attribute("Junction 1", "aria-invalid") == "true"
  expect tab.count(css("#pool-2.unknown")) == 1 and tab.count(css(".wet")) == 2
  tab.type("Junction 1", "pirate")
  expect tab.count(css(".unknown")) == 0 and tab.count(css(".wet")) == 3
}

test "the fixed pools and the selected one are marked, and each says where it leads" {
  tab = open_tab("/?river=5")
  expect tab.texts(css(".fixed .tile")).join("") == "PANREDSANDPIPER"
  tab.click("Junction 1")
  expect tab.count(css(".selected")) == 1 and tab.count(css("#pool-3.selected")) == 1
  expect tab.texts(css("#signs-1 > .sr-only")) == ["3 letters, flowing, leads to Junction 1."]
  expect tab.texts(css("#signs-4 > .sr-only")) == ["9 letters, dry, leads to the sea."]
}

test "a dry junction shows what's missing and what's left over, until it flows" {
  tab = open_tab("/?river=11")
  tab.type("Spring 2", "tie")
  tab.type("Junction 1", "towel")
  expect tab.texts(css("#pool-2 .notes p")) == ["missing O", "left over I"]
  tab.type("Spring 2", "toe")
  expect tab.count(css("#pool-2.wet")) == 1 and tab.count(css("#pool-2 .notes")) == 0
}

test "a pool keeps only letters, and only as many as fit" {
  tab = open_tab("/?river=11")
  tab.type("Spring 2", "T 0-o,ES")
  expect tab.value("Spring 2") == "toe"
  expect tab.texts(css("#pool-1 .tile")) == ["T", "O", "E"]
}

test "marks stay on the screen, and cover no letter or note" {
  set_time_limit(120s)
  (width, height) = each((320, 900), (1280, 800))
  tab = open_phone("/?day=2027-01-10", width, height)
  for (at, word) in [(0, "pile"), (2, "slope"), (3, "hi"), (5, "jumpy")] {
    tab.type(css("#field-{at}"), word)
  }

  tab.tap("Check")
  wait(1s)
  expect tab.count(css(".mark")) == 4 and are_in_window(tab, ".mark", width, height)
  expect are_apart(tab, ".mark", ".tile, .sandbar, .notes p")
}
