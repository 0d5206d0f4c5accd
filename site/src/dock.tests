import codec
import test_tabs { BrowserTab, css, open_tab }
import ./reading { advice_shown, tray_shown, words_shown }

with test_tabs

fn spent(tab: BrowserTab) -> Text { tab.texts(css(".letter:disabled")).join("") }

test "a word can be spelled from the tray, and taken back" {
  tab = open_tab("/?river=11")
  tab.click("Spring 2")

  // These are WATERMELON and the sandbars I and O, less RAIN and OWL.
  expect tray_shown(tab) == "EEMOT"
  expect advice_shown(tab) == "Choose 3 of these letters that make a word."
  for letter in ["T", "O"] { tab.click(css(".letter", text: letter)) }
  tab.click(css(".letter:first-child"))
  expect words_shown(tab)[1] == "TOE" and spent(tab) == "EOT"
  expect advice_shown(tab) == "TOE is flowing. On to the next pool!"
  tab.click("Take back a letter")
  expect words_shown(tab)[1] == "TO" and spent(tab) == "OT"
}

test "a solution that isn't the river's own can be tapped in from the tray" {
  tab = open_tab("/?river=15")
  tab.type("Junction 2", "verticals")
  for (pool, offered, word) in [("Junction 1", "ACERV", "CRAVE"), ("Spring 3", "ERV", "REV")] {
    tab.click(pool)
    expect tray_shown(tab) == offered
    for letter in word.chars { tab.click(css(".letter", text: "{letter}")) }
  }

  expect advice_shown(tab) == "The river has reached the sea!"
}

test "when nothing can fit there's no tray, until the word in the way is changed" {
  tab = open_tab("/?river=3")
  tab.type("Spring 1", "zoo")
  tab.click("Spring 2")
  expect advice_shown(tab) == "Nothing can fit here until one of your other words changes."
  expect tray_shown(tab) == ""
  tab.type("Spring 1", "mow")
  tab.click("Spring 2")
  expect tray_shown(tab) == "ADE"
}

test "when another stream leaves too few letters, nothing can fit" {
  tab = open_tab("/?river=11")

  // MET and RAIN bring no L for their sandbar, so they use up one letter too many.
  tab.type("Spring 3", "met")
  tab.click("Junction 1")
  expect advice_shown(tab) == "Nothing can fit here until one of your other words changes."
  expect tray_shown(tab) == ""
}

test "when the tray spells no word, it stays, and nothing is asked of it" {
  tab = open_tab("/?river=11")
  tab.type("Spring 2", "met")
  expect advice_shown(tab) == "MET is flowing. On to the next pool!"
  for start in ["", "melt"] {
    tab.type("Junction 1", start)
    expect advice_shown(tab) == "Nothing can fit here until one of your other words changes."
    expect tray_shown(tab) == "ELMTW"
  }

  tab.type("Junction 1", "meltw")
  expect advice_shown(tab) == "MELTW isn’t in the word list."
  tab.type("Spring 2", "toe")
  tab.type("Junction 1", "melt")
  expect advice_shown(tab) == "Rearrange these 5 letters into a word."
}

test "shuffling changes only the order of the letters" {
  tab = open_tab("/?river=11")
  tab.click("Spring 2")
  before = tray_shown(tab)
  tab.click("Shuffle")
  expect tray_shown(tab) != before and tray_shown(tab).bytes.sorted() == before.bytes
}

test "a fixed pool has no tray" {
  tab = open_tab("/?river=11")
  tab.click("Spring 1")
  expect tray_shown(tab) == "" and advice_shown(tab) == "OWL is fixed. Pick another pool to fill."
}

test "Shuffle doesn't spell out a crude word" {
  tab = open_tab("/?map={codec.base64_url("ATTIRE(tie art)")}")
  tab.type("Spring 1", "ear")
  tab.click("Spring 2")
  for _ in 0..12 {
    tab.click("Shuffle")
    expect tray_shown(tab) is "ITT" | "TTI"
  }
}

test "the tray doesn't spell a removed slur, on opening or in 500 shuffles" {
  set_time_limit(180s)
  (address, pool, letters, slur) = each(
    ("/?day=2027-09-25", "Spring 4", "ABO", "ABO"),
    ("/?map=Z2luZ2VyLWUoUklHIEdFTkUp", "Junction 1", "EGGINR", "NIGGER"),
  )

  tab = open_tab(address)
  tab.click(pool)
  for shuffles in 0..=500 {
    if shuffles > 0 { tab.click("Shuffle") }
    expect tray_shown(tab) != slur and tray_shown(tab).bytes.sorted() == letters.bytes
  }
}

test "a pool that any letters could suit has no tray, and asks for a word" {
  tab = open_tab("/?map=cGlyYXRlKFRFQSByaXAp")
  expect tab.texts(css("h2")) == ["Sponge Run"]
  tab.click("Spring 2")
  expect tab.count(css("#tray")) == 0
  expect advice_shown(tab) == "Think of a word of 3 letters that will suit the streams around it."
}
