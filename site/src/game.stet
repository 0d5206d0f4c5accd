// The game in progress. Other files can read it, and change it only by the functions here.
import ./attempt { Attempt }
import ./letters
import ./notation

pub var attempt = Attempt(
  notation.read("WATERMELON-i(towel-o(OWL toe) marine-l(elm RAIN))") else panic("it's a river")
)

// Takes whatever is in a pool's field, and keeps as many of its letters as fit.
pub fn enter(at: Size, typed: Str) {
  word = letters.typed(typed).first_bytes(@attempt.river.pools[at].size())
  @attempt.enter(at, word)
}
