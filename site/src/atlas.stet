// The rivers that were picked by hand, from the easiest to the hardest.
import ./notation
import ./river { River }

pub data Entry { name: Text, caption: Text, river: River }

fn entry(name: Str, text: Str, caption: Str) -> Entry {
  Entry { name, caption, river: notation.read(text) else panic("{name} isn't a true river") }
}

pub const entries: List<Entry> = [
  entry(
    "Plughole Brook",
    "pirate(TEA RIP)",
    "Where streams meet, all their letters make one longer word. This one has an eye patch.",
  ),
  entry(
    "Gutter Beck",
    "SEAPORT(TAP rose)",
    "You can work upstream too. A dry junction shows which letters it’s missing.",
  ),
  entry(
    "Two Springs",
    "MEADOW(dam owe)",
    "Now both springs are yours to choose. Any two words will do, if they add up.",
  ),
  entry("Sandy Burn", "stream-l(ELM STAR)", "A sandbar takes its letter out of the water."),
  entry(
    "Teapot Rill",
    "SANDPIPER(PAN spider(RED sip))",
    "Three springs and two junctions. Pick any pool, and fill them in any order.",
  ),
  entry("Periscope Creek", "submarine(remain(AIR MEN) BUS)", "It’s downhill all the way."),
  entry(
    "Tumbling Ghyll",
    "WATERFALL(law falter(ELF rat))",
    "Six letters are left for two springs. Share them out so that the junction works.",
  ),
  entry(
    "The Long Wade",
    "shoreline(HERON-d(hen rod) ISLE)",
    "These springs have to bring a letter for the sandbar as well.",
  ),
  entry("Diver’s Reach", "UNDERWATER(drew nature(TEA urn))", "Take a deep breath."),
  entry("Moonlit Water", "DOWNSTREAM-o(steward(STAR dew) MOON)", "Best paddled after dark."),
  entry(
    "Picnic Forks",
    "WATERMELON-i(towel-o(OWL toe) marine-l(elm RAIN))",
    "What you choose for one branch decides what’s left for the other.",
  ),
  entry(
    "Bucket and Spade",
    "SANDCASTLE-e(dance-t(CAT den) tassel-a(sea SALT))",
    "Finish before the tide comes in.",
  ),
  entry(
    "The Culvert",
    "SUBTERRANEAN-t(turban-i(TUB rain) eastern(ear NEST))",
    "This one runs under the town.",
  ),
  entry(
    "Cloudburst Steps",
    "PRECIPITATE-e(RICE appetite-o(pie teapot(TAP toe)))",
    "Three junctions, one after another.",
  ),
  entry(
    "Cat’s Paw",
    "coastline(SILT ocean-t(CAT one))",
    "Nothing downstream is fixed. The last word is where every river ends up.",
  ),
  entry(
    "The Great Spate",
    "THUNDERSTORM-a(tundra-o(URN toad) thermos-a(TOE marsh-a(ash RAM)))",
    "Five springs, and every gutter in the county is overflowing.",
  ),
]
