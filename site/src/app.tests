import test_tabs { BrowserTab, css, open_blank_tab, open_tab, wait }

with test_tabs

test "a dry junction shows what's missing and what's left over, until it flows" {
  tab = open_tab("/?river=11")
  tab.type("Spring 2", "tie")
  tab.type("Junction 1", "towel")
  expect tab.texts(css("#pool-2 .notes p")) == ["missing O", "left over I"]
  tab.type("Spring 2", "toe")
  expect tab.count(css("#pool-2.wet")) == 1 and tab.count(css("#pool-2 .notes")) == 0
}

test "a pool keeps only letters, and only as many as fit" {
  tab = open_tab("/?river=11")
  tab.type("Spring 2", "T 0-o,ES")
  expect tab.value("Spring 2") == "toe"
  expect tab.texts(css("#pool-1 .tile")) == ["T", "O", "E"]
}

fn running_streams(tab: BrowserTab) -> List<Int> {
  [0, 1, 2, 3, 4, 5, 6].filter(at => tab.count(css("#stream-{at}")) == 1)
}

test "water is drawn in just the streams that flow" {
  tab = open_tab("/?river=11")
  wait(2s)
  expect running_streams(tab) == [0, 4]
  tab.type("Spring 2", "toe")
  tab.type("Junction 1", "towel")
  wait(2s)
  expect running_streams(tab) == [0, 1, 2, 4]
  expect tab.attribute(css("#stream-2"), "stroke-dasharray") == "1 2"
  tab.type("Spring 2", "to")
  wait(2s)
  expect running_streams(tab) == [0, 4]
}

test "the shared link names the river, even when the address doesn't" {
  tab = open_tab("/")
  tab.click("Share this river")
  expect tab.copied() is some(link) and link.starts_with("http") and link.ends_with("/?river=1")
}

test "keys pressed while the help is open don't reach the river" {
  tab = open_tab("/")
  tab.click("How to play")
  tab.press("p")
  tab.click("Pull the plug")
  tab.press("t")
  expect tab.value("Junction 1") == "t"
}

test "the duck sets out and the whale surfaces only when there's water for them" {
  tab = open_tab("/?river=3")
  tab.set_frame_rate(10)
  in_bath = tab.attribute(css("#duck"), "transform")
  tab.type("Spring 2", "owe")
  wait(3s)
  expect tab.attribute(css("#duck"), "transform") == in_bath and tab.count(css("#whale")) == 0
  tab.type("Spring 1", "dam")
  wait(3s)
  expect tab.attribute(css("#duck"), "transform") != in_bath and tab.count(css("#whale")) == 1
  tab.click("Start over")
  wait(3s)
  expect tab.attribute(css("#duck"), "transform") == in_bath and tab.count(css("#whale")) == 0
}

test "the widest river fits a small phone, and can be played by touch" {
  set_time_limit(120s)
  tab = open_blank_tab()
  tab.add_touch_screen()
  tab.resize(320, 640)
  tab.visit("/?river=16")
  expect not tab.overflows_horizontally(css("html"))
  tab.tap("Spring 2")
  tab.tap(css(".letter", text: "D"))
  expect tab.value("Spring 2") == "d"
}

test "no run of clicks and keys breaks the page" {
  set_time_limit(120s)
  tab = open_tab("/?river=11")
  tab.set_frame_rate(4)
  tab.run_random_steps(50)
}

test "a pond fills and a source pours only for a word that flows" {
  tab = open_tab("/?river=2")
  tab.type("Spring 2", "rsoe")
  wait(2s)
  expect tab.count(css(".pond.filled")) == 1 and tab.count(css(".trickle")) == 1
  tab.type("Spring 2", "moon")
  wait(2s)
  expect tab.count(css(".pond.filled")) == 2 and tab.count(css(".trickle")) == 2
  tab.type("Spring 2", "sore")
  wait(2s)
  expect tab.count(css(".pond.filled")) == 3
}

test "each stream's water lies in its own bed" {
  tab = open_tab("/?river=1")
  tab.type("Junction 1", "pirate")
  wait(2s)
  for at in 0..3 {
    bed = tab.attribute(css(".bed path:nth-of-type({at + 1})"), "d")
    expect bed is not none and tab.attribute(css("#stream-{at}"), "d") == bed
  }
}
