const app_css: Str = embed "app.css"
const dock_css: Str = embed "dock.css"
const style_css: Str = embed "../style.css"

test "the style sheets change at the same sizes as the code" {
  expect app_css.contains("@media (width < {wide_heading_width}px)")
  expect dock_css.contains("@media (width < {phone_width}px)")
  expect style_css.contains("@media (width >= {phone_width}px) or (height < {sideways_height}px)")
  for sheet in [app_css, style_css] {
    expect sheet.contains("@media (height < {sideways_height}px)")
  }

  expect roomy_width >= wide_heading_width
}

// The heading's comes first in its sheet, and so does the dock's.
fn first_min_height_in_pixels(sheet: Str) -> Int {
  sheet.split_text("min-height: ")
      .list()
      .filter_map(rest => rest.cut_text("px;").0.to_int())
      .first()
    else panic("the sheet has none")
}

test "a wide window's map leaves room for the heading and the dock" {
  expect bars_height >= first_min_height_in_pixels(app_css) + first_min_height_in_pixels(dock_css)
}
