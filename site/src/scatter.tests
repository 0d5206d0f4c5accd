import ./helpers { river_of }

test "there are ornaments, and none of them is on a pool or in the sea" {
  river = river_of("OPERATION-s(pirate(TEA rip) soon)")
  plan = layout.arrange(river, 1280.0, 600.0)
  found = ornaments(river, plan)
  expect found.size > 20
  for Ornament { middle, .. } in found {
    expect plan.horizon < middle.y < plan.shore
    for spot in plan.spots {
      expect (middle.x - spot.center.x).abs() > spot.width / 2.0
        or (middle.y - spot.center.y).abs() > plan.tile_height
    }
  }
}
