import test_tabs { BrowserTab, css, open_tab }

with test_tabs

fn notes(tab: BrowserTab, at: Int) -> List<Text> { tab.texts(css("#pool-{at} .notes p")) }

test "the notes follow each letter as it's typed" {
  tab = open_tab("/?river=4")
  expect tab.texts(css(".sandbar")) == ["Sandbar: −L"]
  expect notes(tab, 2) == ["left over A E M R S T"]
  tab.type("Junction 1", "mel")
  expect notes(tab, 2) == ["missing L", "left over A R S T"]
  tab.type("Junction 1", "mass")
  expect notes(tab, 2) == ["missing S", "left over E R T"]
}

test "a fixed junction lists what its streams still have to bring, with repeats" {
  tab = open_tab("/?river=7")
  expect notes(tab, 4) == ["missing A A E F L L R T W"]
  tab.type("Spring 1", "lax")
  expect notes(tab, 4) == ["missing A E F L R T W", "left over X"]
}

test "the right letters in the wrong order are marked, and stay dry" {
  tab = open_tab("/?river=1")
  tab.type("Junction 1", "tearip")
  expect notes(tab, 2) == [] and tab.attribute("Junction 1", "aria-invalid") == "true"
  expect tab.count(css("#pool-2.unknown")) == 1 and tab.count(css(".wet")) == 2
  tab.type("Junction 1", "pirate")
  expect tab.count(css(".unknown")) == 0 and tab.count(css(".wet")) == 3
}

test "the fixed pools and the selected one are marked, and each says where it leads" {
  tab = open_tab("/?river=5")
  expect tab.texts(css(".fixed .tile")).join("") == "PANREDSANDPIPER"
  tab.click("Junction 1")
  expect tab.count(css(".selected")) == 1 and tab.count(css("#pool-3.selected")) == 1
  expect tab.texts(css("#signs-1 > .sr-only")) == ["3 letters, flowing, leads to Junction 1."]
  expect tab.texts(css("#signs-4 > .sr-only")) == ["9 letters, dry, leads to the sea."]
}
