import test_tabs { css, open_tab, wait }
import ./measuring { are_in_window, open_phone }

with test_tabs

test "on a phone, How to play opens at its title and first example, each time" {
  set_time_limit(120s)
  (width, height) = each((360, 640), (390, 664), (844, 390))
  tab = open_phone("/", width, height)
  for _ in 0..2 {
    tab.tap("How to play")
    wait(1s)
    expect are_in_window(tab, ".help h2, .help .sum:nth-of-type(2)", width, height)
    tab.scroll_by(css(".help"), 0.0, 2000.0)
    wait(1s)
    expect are_in_window(tab, ".help button", width, height)
    tab.tap("Pull the plug")
    expect tab.count(css(".help")) == 0
  }
}

test "each dialog opens at its very top, by a tap or a key, and Esc closes it" {
  set_time_limit(120s)
  (width, height) = each((320, 568), (568, 320), (1280, 480))
  tab = open_phone("/", width, height)
  for button in ["Rivers", "How to play"] {
    for is_tapped in [true, false] {
      if is_tapped { tab.tap(button) } else { tab.press_in(button, "enter") }
      wait(1s)
      opened_at = tab.bounding_box(css("dialog h2"))
      tab.scroll_by(css("dialog"), 0.0, -2000.0)
      wait(1s)
      expect tab.bounding_box(css("dialog h2")) == opened_at
      tab.scroll_by(css("dialog"), 0.0, 2000.0)
      wait(1s)
      expect tab.bounding_box(css("dialog h2")).y < opened_at.y
      tab.press("escape")
      expect tab.count(css("dialog")) == 0
    }
  }
}

test "How to play explains Check and its three marks" {
  tab = open_tab("/")
  tab.click("How to play")
  expect tab.texts(css(".help li strong")) == ["On course", "clash", "dead end"]
}

test "How to play mentions the other words" {
  tab = open_tab("/")
  tab.click("How to play")
  expect tab.has_text(css(".help"), "pick any of your words to see what else could go there")
}
