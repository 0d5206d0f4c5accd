// The window sizes, in CSS pixels, at which the page's code acts differently. A media query can't
// read a constant, so the style sheets repeat the first three, and sizes.tests holds them to these.

// In a narrower window, app.css wraps the heading onto two rows.
const wide_heading_width = 900

// In a narrower window, dock.css gives the tray a row of its own, and style.css stacks the notices.
const phone_width = 640

// A shorter window is a phone held sideways. There style.css shrinks the notices, and app.css pins
// a bad link's message to the top.
const sideways_height = 500

// From this width up, the heading and the dock keep to their usual heights, and the notices fit
// side by side below the last pool. No style sheet names it, but it's no less than
// wide_heading_width.
pub const roomy_width = 1100

// What the heading and the dock take together. In a wide window that has to cover the min-heights
// in app.css and dock.css, or a map that fits would scroll. Where they wrap, it's only an estimate.
const bars_height = 192
const wrapped_bars_height = 276

// Returns the height that a window leaves for the map.
pub fn map_height(window: (Int, Int)) -> Int {
  (width, height) = window
  height - if width < wide_heading_width { wrapped_bars_height } else { bars_height }
}

// A phone may be held either way.
pub fn is_phone(window: (Int, Int)) -> Bool {
  (width, height) = window
  width < phone_width or height < sideways_height
}
