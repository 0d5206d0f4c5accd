import test_tabs { css, wait }
import ./measuring { are_in_window, open_phone }

with test_tabs

test "on a phone, How to play opens at its title and first example, each time" {
  set_time_limit(120s)
  (width, height) = each((360, 640), (390, 664), (844, 390))
  tab = open_phone("/", width, height)
  for _ in 0..2 {
    tab.tap("How to play")
    wait(1s)
    expect are_in_window(tab, ".help h2, .help .sum:nth-of-type(2)", width, height)
    tab.scroll_by(css(".help"), 0.0, 2000.0)
    wait(1s)
    expect are_in_window(tab, ".help button", width, height)
    tab.tap("Pull the plug")
    expect tab.count(css(".help")) == 0
  }
}
