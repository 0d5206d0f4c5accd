import ./helpers { river_of }

fn from_map(text: Str) -> Trip? { from_query(none, none, codec.base64_url(text)) }

test "the atlas is numbered from 1" {
  expect from_query("1", none, none) == :charted(0)
  expect from_query("16", none, none) == :charted(15)
  expect Trip.charted(0).name() == "1. Plughole Brook"
  for number in ["0", "17", "-1", "two", ""] { expect from_query(number, none, none) is none }
}

test "each day has its own river" {
  today = from_query(none, "2027-01-08", none) else panic("it's a date")
  tomorrow = from_query(none, "2027-01-09", none) else panic("it's a date")
  expect today.river() != tomorrow.river() and today.name() == "8 January 2027"
  expect from_query(none, "2027-02-30", none) is none
}

test "a river comes back from its address, which doesn't show the answers" {
  trip = Trip.uncharted(river_of("taper-i(TEA rip)"))
  address = "{trip.address()}"
  expect from_query(none, none, address.strip_prefix("?map=")) == trip
  expect not address.contains("taper")
}

test "a link to a false river, or one with nothing to solve, is refused" {
  for text in ["parrot(TEA rip)", "PIRATE(TEA RIP)", "sea", ""] { expect from_map(text) is none }
  expect from_query(none, none, "%%%") is none and from_query(none, none, none) is none
}
