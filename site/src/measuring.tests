// Helpers that measure where things are on the screen, which takes Chromium.
import test_tabs { BoundingBox, BrowserTab, css, open_blank_tab, wait }

pub fn open_phone(address: Str, width: Int, height: Int) -> BrowserTab {
  tab = open_blank_tab()
  tab.add_touch_screen()
  tab.set_reduced_motion(true)
  tab.resize(width, height)
  tab.visit(address)
  tab
}

pub const selection = ".selected :is(.tiles, .sandbar, .mark, .notes p)"

// The selected pool's tiles and signs are all between the window's top and the dock.
pub fn shows_selection(tab: BrowserTab) -> Bool {
  dock = tab.bounding_box(css("footer"))
  parts = tab.bounding_boxes(css(selection))
  not parts.is_empty() and parts.all(part => part.y >= 0.0 and part.y + part.height <= dock.y)
}

pub fn scroll(tab: BrowserTab, pixels: F64) {
  tab.scroll_by(css("footer"), 0.0, pixels)
  wait(1s)
}

pub fn overlap(first: BoundingBox, second: BoundingBox) -> Bool {
  min(first.x + first.width, second.x + second.width) - max(first.x, second.x) > 0.5
    and min(first.y + first.height, second.y + second.height) - max(first.y, second.y) > 0.5
}

// Some of each are shown, and none of the first covers any of the second.
pub fn are_apart(tab: BrowserTab, first: Str, second: Str) -> Bool {
  (firsts, seconds) = (tab.bounding_boxes(css(first)), tab.bounding_boxes(css(second)))
  not firsts.is_empty()
    and not seconds.is_empty()
    and not firsts.any(one => seconds.any(other => overlap(one, other)))
}

pub fn are_in_window(tab: BrowserTab, selector: Str, width: Int, height: Int) -> Bool {
  boxes = tab.bounding_boxes(css(selector))
  not boxes.is_empty()
    and boxes.all(
      box => 0.0 <= box.x <= F64(width) - box.width and 0.0 <= box.y <= F64(height) - box.height
    )
}
