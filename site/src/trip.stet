// Which river is being played, and its address.
import codec
import time { Date }
import ./atlas
import ./making
import ./notation
import ./river { River }

// An uncharted river was made at random or from someone's word, and travels whole in its address.
pub type Trip = charted(Size) | daily(Date) | uncharted(River)

// Reads the address's parameters. Returns none if they don't name a river.
pub fn from_query(number: Str?, day: Str?, code: Str?) -> Trip? {
  if number is some(text) {
    place = try text.to_int()
    return if 1 <= place <= atlas.entries.size { :charted(place - 1) } else { none }
  }

  if day is some(text) { return :daily(try Date.parse(text)) }
  written = try codec.from_base64_exact(try code, codec.base64_url_safe)
  river = try notation.read(try written.utf8())

  // A link could be written by hand, with nothing to solve.
  if river.pools.size == 1 or river.pools.all(pool => pool.is_fixed) { return none }
  :uncharted(river)
}

pub fn Trip.address(self) -> Href {
  match self {
    :charted(index) => "?river={index + 1}"
    :daily(date) => "?day={date}"
    // Base64 keeps the answers from catching the eye.
    :uncharted(river) => "?map={codec.base64_url(notation.write(river))}"
  }
}

pub fn Trip.river(self) -> River {
  match self {
    :charted(index) => atlas.entries[index].river
    :daily(date) => making.make(:stream, date.year * 10_000 + date.month * 100 + date.day)
    :uncharted(river) => river
  }
}

const namesakes: List<Text> = [
  "Otter", "Willow", "Heron", "Minnow", "Bramble", "Puddle", "Kettle", "Sponge", "Gumboot",
  "Thimble", "Tadpole", "Soapsud", "Bulrush",
]

const waterways: List<Text> = ["Brook", "Beck", "Creek", "Water", "Burn", "Run", "Reach"]

const months: List<Text> = [
  "January", "February", "March", "April", "May", "June", "July", "August", "September", "October",
  "November", "December",
]

pub fn Trip.name(self) -> Text {
  match self {
    :charted(index) => "{index + 1}. {atlas.entries[index].name}"
    :daily(date) => "{date.day} {months[date.month - 1]} {date.year}"
    :uncharted(river) => {
      total = notation.write(river).bytes.sum(byte => Int(byte))
      "{namesakes[total % namesakes.size]} {waterways[total % waterways.size]}"
    }
  }
}

pub fn Trip.caption(self) -> Text {
  match self {
    :charted(index) => atlas.entries[index].caption
    :daily(_) => "The river of the day, which is the same for everyone."
    :uncharted(_) => "An uncharted river. Where streams meet, all their letters make one word."
  }
}
