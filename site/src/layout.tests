import ./helpers { river_of }
import ./making { Grade }

type Width = Int where 320 <= it <= 2600
type Height = Int where 0 <= it <= 1500

test "two springs sit side by side, with their junction below and between them" {
  [tea, rip, pirate] = arrange(river_of("pirate(TEA RIP)"), 1200.0, 600.0).spots else panic("three")
  expect tea.center.x < 0.0
  expect (tea.center.x + rip.center.x).abs() < 0.01 and pirate.center.x.abs() < 0.01
  expect tea.center.y == rip.center.y and pirate.center.y == tea.center.y + 200.0
  expect (tea.width, pirate.width) == (3.0 * 46.0, 6.0 * 46.0)
}

test "in any window, pools stay on the map and apart" (
  grade: Grade,
  seed: u8,
  w: Width,
  h: Height,
) {
  set_time_limit(120s)
  layout = arrange(making.make(grade, seed), F64(w), F64(h))
  for at, spot in layout.spots {
    expect spot.center.x.abs() + spot.width / 2.0 < F64(w) / 2.0
    expect source_height * layout.scale < spot.center.y < layout.shore < layout.height
    for other in layout.spots[..at].filter(it => it.row == spot.row) {
      expect (spot.center.x - other.center.x).abs() > (spot.width + other.width) / 2.0
    }
  }
}

test "each stream runs from its pool into the next one, and the last into the sea" {
  river = river_of("OPERATION-s(pirate(TEA rip) soon)")
  layout = arrange(river, 390.0, 600.0)
  for at, below in [2, 2, 4, 4] {
    (stream, junction) = (layout.stream(river, at), layout.spots[below])
    expect stream.at(0.0) == layout.spots[at].center
    expect stream.at(1.0).y == junction.center.y
    expect (stream.at(1.0).x - junction.center.x).abs() < junction.width / 2.0
  }

  expect layout.stream(river, 4).at(1.0).y > layout.shore
}
