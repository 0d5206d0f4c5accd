// The game in progress. Other files can read it, and change it only by the functions here.
import ./advice
import ./attempt { Attempt }
import ./letters
import ./notation

pub var attempt = Attempt(
  notation.read("WATERMELON-i(towel-o(OWL toe) marine-l(elm RAIN))") else panic("it's a river")
)

// The pool that the keyboard and the tray fill.
pub var selected = advice.first_pool(@attempt)

pub fn select(at: Size) { @selected = at }

// Takes whatever is in a pool's field, and keeps as many of its letters as fit.
pub fn enter(at: Size, typed: Str) {
  word = letters.typed(typed).first_bytes(@attempt.river.pools[at].size())
  @attempt.enter(at, word)
}

pub fn add_letter(letter: Str) { enter(@selected, "{@attempt.words[@selected]}{letter}") }

pub fn remove_letter() {
  word = copy @attempt.words[@selected]
  enter(@selected, word[..max(word.size - 1, 0)])
}
