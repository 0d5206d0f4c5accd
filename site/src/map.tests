import test_tabs { BrowserTab, css, open_blank_tab, wait }

with test_tabs

fn open_phone(address: Str, width: Int, height: Int) -> BrowserTab {
  tab = open_blank_tab()
  tab.add_touch_screen()
  tab.set_reduced_motion(true)
  tab.resize(width, height)
  tab.visit(address)
  tab
}

// The selected pool's tiles, sandbar and notes are all between the window's top and the dock.
fn shows_selection(tab: BrowserTab) -> Bool {
  dock = tab.bounding_box(css("footer"))
  parts = tab.bounding_boxes(css(".selected .tiles, .selected .sandbar, .selected .notes p"))
  not parts.is_empty() and parts.all(part => part.y >= 0.0 and part.y + part.height <= dock.y)
}

fn scroll(tab: BrowserTab, pixels: F64) {
  tab.scroll_by(css("footer"), 0.0, pixels)
  wait(1s)
}

test "on a phone held sideways, a tapped letter goes into a pool that can be seen" {
  set_time_limit(120s)
  tab = open_phone("/?river=14", 844, 390)
  expect tab.count(css(".selected [aria-label='Junction 2']")) == 1 and shows_selection(tab)
  scroll(tab, -2000.0)
  expect not shows_selection(tab)
  tab.tap(css(".letter", text: "A"))
  expect tab.value("Junction 2") == "a" and shows_selection(tab)
}
