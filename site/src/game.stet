// The game in progress. Other files can read it, and change it only by the functions here.
import router
import storage
import widgets/toasts
import ./advice
import ./hints
import ./logbook { Logbook }
import ./making { Grade }
import ./notation
import ./trip { Trip, from_query }

live saved = storage.slot("logbook", Logbook())
pub live log = @saved.value

// This is decided once, so that finishing the river doesn't whisk it away.
var home = Trip.charted(@log.next_unfinished() else 0)

live addressed = from_query(router.query("river"), router.query("day"), router.query("map"))

pub live has_bad_address =
  @addressed is none and ["river", "day", "map"].any(name => router.query(name) is not none)

pub live trip = @addressed else @home
pub live river = @trip.river()
pub live river_key = notation.write(@river)
pub live attempt = @log.attempt(@river)
pub live hints_taken = @log.progress(@river).hints

// The pool that was picked last, and the key of the river that it's in.
var picked: (Text, Size)? = none

// The pool that the keyboard and the tray fill.
pub live selected: Size = match @picked {
  some((key, at)) if key == @river_key => at
  else => advice.first_pool(@attempt)
}

// Counts the times that the player has chosen a river, or changed a pool by a letter or a hint.
pub var move_count = 0

pub fn go(trip: Trip) {
  router.push(trip.address())
  @move_count += 1
}

pub fn explore(grade: Grade) -> Trip { :uncharted(making.make(grade, Random.below(1_000_000_000))) }

// After the atlas, there's no end of uncharted rivers.
pub fn go_on() {
  start = if @trip is :charted(index) { index + 1 } else { 0 }
  go(
    if @log.next_unfinished(start: start) is some(index) {
      :charted(index)
    } else {
      explore(:stream)
    }
  )
}

pub fn select(at: Size) { @picked = (@river_key, at) }

pub fn enter(at: Size, typed: Str) {
  select(at)
  current = copy @river
  @saved.change(it => it.enter(current, at, typed))
  @move_count += 1
}

pub fn add_letter(letter: Str) { enter(@selected, "{@attempt.words[@selected]}{letter}") }

pub fn remove_letter() {
  word = copy @attempt.words[@selected]
  enter(@selected, word[..max(word.size - 1, 0)])
}

pub fn take_hint() {
  hint = hints.hint(@attempt, @selected) else return
  if hint.notice(@attempt) is some(text) { toasts.show(text) }
  select(hint.at)
  current = copy @river
  @saved.change(it => it.take_hint(current, hint))
  @move_count += 1
}

pub action start_over() {
  overlap if running

  current = copy @river
  drained = @saved.change(it => it.drain(current))
  @picked = none
  if await toasts.show_with_button("The river was drained.", "Undo") {
    @saved.change(it => it.restore(current, drained))
  }
}
