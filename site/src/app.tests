import test_tabs { css, open_blank_tab, open_tab, wait }
import ./measuring { are_in_window, open_phone }
import ./playing { press_each }
import ./reading { advice_shown, words_shown }

with test_tabs

test "the shared link names the river, even when the address doesn't" {
  tab = open_tab("/")
  tab.click("Share this river")
  expect tab.copied() is some(link) and link.starts_with("http") and link.ends_with("/?river=1")
}

test "the widest river fits a small phone, and can be played by touch" {
  set_time_limit(120s)
  tab = open_blank_tab()
  tab.add_touch_screen()
  tab.resize(320, 640)
  tab.visit("/?river=16")
  expect not tab.overflows_horizontally(css("html"))
  tab.tap("Spring 2")
  tab.tap(css(".letter", text: "D"))
  expect tab.value("Spring 2") == "d"
}

test "no run of clicks and keys breaks the page" {
  set_time_limit(120s)
  tab = open_tab("/?river=11")
  tab.set_frame_rate(4)
  tab.run_random_steps(50)
}

type RefusingCopier {}

RefusingCopier is Copier {
  fn copy_text(self, _text: Str) -> Copier.copy_text { :refused }
}

test "a link that can't be copied is shown whole until it's closed"
    with Copier = RefusingCopier {} {
  set_time_limit(120s)
  address = "/?map=YmlydGhkYXkoRFJZIGhhYml0KEJBVCBISSkp"
  tab = open_phone(address, 390, 844)
  tab.tap("Share this river")
  wait(15s)
  [notice] = tab.texts(css(".toast")) else panic("there should be one notice")
  expect notice.starts_with("This browser wouldn’t copy the link, which is http")
  expect notice.ends_with("{address} ×")
  expect are_in_window(tab, ".toast, .toast button", 390, 844)
  expect not tab.overflows_horizontally(css(".toast"))
  tab.tap("Dismiss")
  expect tab.count(css(".toast")) == 0
}

test "the first river plays as README.md shows" {
  tab = open_tab("/?river=1")
  expect tab.texts(css("h2")) == ["1. Plughole Brook"] and words_shown(tab) == ["TEA", "RIP", ""]
  press_each(tab, "P I R")
  expect tab.texts(css(".notes p")) == ["left over A E T"]
  press_each(tab, "A T E")
  expect advice_shown(tab) == "The river has reached the sea!"
  tab.click("Next river")
  expect tab.texts(css("h2")) == ["2. Gutter Beck"]
}
