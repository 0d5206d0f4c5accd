import test_tabs { BrowserTab, css, open_tab, wait }
import ./atlas
import ./measuring { are_apart, open_phone }
import ./playing { type_answers }

with test_tabs

test "the rainbow is below the heading, and the house is off the sun" {
  set_time_limit(120s)
  number = each(3, 16)
  tab = open_phone("/?river={number}", 1280, 800)
  type_answers(tab, atlas.entries[number - 1].river)
  for (width, height) in [(1280, 800), (1920, 1080), (844, 390), (390, 844), (320, 568)] {
    tab.resize(width, height)
    wait(1s)
    expect are_apart(tab, ".rainbow", "header") and are_apart(tab, ".source-gutter", ".sun")
  }
}

fn running_streams(tab: BrowserTab) -> List<Int> {
  [0, 1, 2, 3, 4, 5, 6].filter(at => tab.count(css("#stream-{at}")) == 1)
}

test "water is drawn in just the streams that flow" {
  tab = open_tab("/?river=11")
  wait(2s)
  expect running_streams(tab) == [0, 4]
  tab.type("Spring 2", "toe")
  tab.type("Junction 1", "towel")
  wait(2s)
  expect running_streams(tab) == [0, 1, 2, 4]
  expect tab.attribute(css("#stream-2"), "stroke-dasharray") == "1 2"
  tab.type("Spring 2", "to")
  wait(2s)
  expect running_streams(tab) == [0, 4]
}

test "the duck sets out and the whale surfaces only when there's water for them" {
  tab = open_tab("/?river=3")
  tab.set_frame_rate(10)
  in_bath = tab.attribute(css("#duck"), "transform")
  tab.type("Spring 2", "owe")
  wait(3s)
  expect tab.attribute(css("#duck"), "transform") == in_bath and tab.count(css("#whale")) == 0
  tab.type("Spring 1", "dam")
  wait(3s)
  expect tab.attribute(css("#duck"), "transform") != in_bath and tab.count(css("#whale")) == 1
  tab.click("Start over")
  wait(3s)
  expect tab.attribute(css("#duck"), "transform") == in_bath and tab.count(css("#whale")) == 0
}

test "a pond fills and a source pours only for a word that flows" {
  tab = open_tab("/?river=2")
  tab.type("Spring 2", "rsoe")
  wait(2s)
  expect tab.count(css(".pond.filled")) == 1 and tab.count(css(".trickle")) == 1
  tab.type("Spring 2", "moon")
  wait(2s)
  expect tab.count(css(".pond.filled")) == 2 and tab.count(css(".trickle")) == 2
  tab.type("Spring 2", "sore")
  wait(2s)
  expect tab.count(css(".pond.filled")) == 3
}

test "each stream's water lies in its own bed" {
  tab = open_tab("/?river=1")
  tab.type("Junction 1", "pirate")
  wait(2s)
  for at in 0..3 {
    bed = tab.attribute(css(".bed path:nth-of-type({at + 1})"), "d")
    expect bed is not none and tab.attribute(css("#stream-{at}"), "d") == bed
  }
}
