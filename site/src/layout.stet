// Where everything goes on the map, in CSS pixels. x is measured from the middle of the window, and
// y down from the top of the map.
import ./river { River }

pub data Point { x: F64, y: F64 }

// The box that a pool's tiles fill, and the width that it has to itself in its row.
pub data Spot { center: Point, width: F64, room: F64, row: Int }

pub data Layout {
  width: F64,
  height: F64,
  tile_width: F64,
  tile_height: F64,
  // How much the pictures of the sources are enlarged.
  scale: F64,
  horizon: F64,
  shore: F64,
  spots: List<Spot> = [],
}

// The size of a source's picture, before it's scaled.
pub const source_width = 130.0
pub const source_height = 104.0

// Between rows there has to be space for a junction's two notes, and the next one's sandbar.
const room_for_signs = 68.0
const greatest_row_gap = 200.0
const mouth_to_shore = 84.0
const sea_height = 46.0

// Gives each spring a strip of the map, as wide as its word needs, and each junction the strips of
// all the springs above it. That way no streams cross. The map is taller than `height` if it must
// be.
pub fn arrange(river: River, width: F64, height: F64) -> Layout {
  rows = rows_above(river, river.mouth())
  span = min(width - 8.0, F64(river.spring_count()) * 270.0)
  unit = span / share(river, river.mouth())
  height_per_row = height / F64(rows + 2)
  tile_width = min(unit, (height_per_row * 0.3).clamp(30.0, 46.0)).floor()
  tile_height = max(tile_width * 1.1, 30.0).floor()

  narrowest = river.pools.map(pool => pool.size()).min() else panic("a river has pools")
  roomy_scale = (height_per_row / 125.0).clamp(0.7, 1.35)
  scale = min(roomy_scale, (F64(narrowest) + 1.4) * unit / source_width)
  above = source_height * scale + tile_height / 2.0 + 14.0
  spare = height - above - mouth_to_shore - sea_height
  row_gap = (spare / F64(max(rows, 1))).clamp(tile_height + room_for_signs, greatest_row_gap)
  slack = max(spare - row_gap * F64(rows), 0.0)
  top = above + slack * 0.6
  shore = top + row_gap * F64(rows) + mouth_to_shore + slack * 0.15

  var layout = Layout {
    width,
    height: max(height, shore + sea_height).floor(),
    tile_width,
    tile_height,
    scale,
    horizon: top - tile_height / 2.0 - 62.0 * scale,
    shore,
  }

  for at, pool in river.pools {
    room = share(river, at) * unit
    row = rows - rows_below(river, at)
    x = share_to_left(river, at) * unit + (room - span) / 2.0
    center = Point { x, y: top + F64(row) * row_gap }
    layout.spots.push(Spot { center, width: F64(pool.size()) * tile_width, room, row })
  }

  layout
}

// The width of a pool's strip, in tiles. A spring has a margin to keep it from its neighbors.
fn share(river: River, at: Size) -> F64 {
  meeting = river.pools[at].meeting else return F64(river.pools[at].size()) + 0.9
  share(river, meeting.left) + share(river, meeting.right)
}

fn share_to_left(river: River, at: Size) -> F64 {
  below = river.below(at) else return 0.0
  meeting = river.pools[below].meeting else panic("only a junction is below a pool")
  share_to_left(river, below) + if at == meeting.right { share(river, meeting.left) } else { 0.0 }
}

fn rows_above(river: River, at: Size) -> Int {
  meeting = river.pools[at].meeting else return 0
  1 + max(rows_above(river, meeting.left), rows_above(river, meeting.right))
}

fn rows_below(river: River, at: Size) -> Int {
  below = river.below(at) else return 0
  1 + rows_below(river, below)
}

// A cubic Bézier curve.
pub data Curve { start: Point, leaving: Point, arriving: Point, end: Point }

// The stream that runs out of a pool, to the next junction or the sea.
pub fn Layout.stream(self, river: River, at: Size) -> Curve {
  start = @spots[at].center
  below = river.below(at) else {
    drop = @shore - start.y
    return Curve {
      start,
      leaving: Point { x: start.x - 34.0, y: start.y + drop * 0.55 },
      arriving: Point { x: start.x + 30.0, y: start.y + drop * 0.6 },
      end: Point { x: start.x + 8.0, y: @shore + 26.0 },
    }
  }

  // The two streams enter a junction apart, which leaves room for a sandbar between them.
  junction = @spots[below]
  side = if start.x < junction.center.x { -1.0 } else { 1.0 }
  entry = min(junction.width * 0.3, 52.0)
  end = Point { x: junction.center.x + side * entry, y: junction.center.y }
  drop = end.y - start.y
  Curve {
    start,
    leaving: Point {
      x: start.x + side * min(@spots[at].room * 0.2, 44.0),
      y: start.y + drop * 0.8,
    },
    arriving: Point { x: end.x - side * 14.0, y: end.y - drop * 0.7 },
    end,
  }
}

// The point that's a fraction `t` of the way along.
pub fn Curve.at(self, t: F64) -> Point {
  s = 1.0 - t
  (a, b, c, d) = (s * s * s, 3.0 * s * s * t, 3.0 * s * t * t, t * t * t)
  Point {
    x: a * @start.x + b * @leaving.x + c * @arriving.x + d * @end.x,
    y: a * @start.y + b * @leaving.y + c * @arriving.y + d * @end.y,
  }
}

pub fn Point.moved(self, x: F64, y: F64) -> Point { Point { x: @x + x, y: @y + y } }

pub fn Point.text(self) -> Text { "{@x.to_fixed(1)} {@y.to_fixed(1)}" }

pub fn Curve.path(self) -> Text {
  "M {@start.text()} C {@leaving.text()} {@arriving.text()} {@end.text()}"
}
