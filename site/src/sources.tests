import ./helpers { river_of }

test "the bathtub is at a highest spring, and no two of five springs look alike" {
  river = river_of("THUNDERSTORM-a(tundra-o(URN toad) thermos-a(TOE marsh-a(ash RAM)))")
  expect springs(river, layout.arrange(river, 1280.0, 600.0)) == [4, 5, 0, 1, 3]
  chosen = List.filled_by(5, rank => source_for(river, rank))
  expect chosen[..2] == [Source.bathtub, :gutter] and Set.of(chosen).size == 5
}
