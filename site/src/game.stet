// The game in progress. Other files can read it, and change it only by the functions here.
import router
import storage
import widgets/toasts
import ./advice
import ./alternatives { Alternatives }
import ./attempt { Attempt }
import ./checking { Verdict }
import ./hints
import ./logbook { Logbook }
import ./making { Grade }
import ./notation
import ./sizes
import ./trip { Trip, from_query }

live saved = storage.slot("logbook", Logbook())
pub live log = @saved.value

// This is decided once, so that finishing the river doesn't whisk it away.
var home = Trip.charted(@log.next_unfinished() else 0)

live addressed = from_query(router.query("river"), router.query("day"), router.query("map"))

pub live has_bad_address =
  @addressed is none and ["river", "day", "map"].any(name => router.query(name) is not none)

pub live trip = @addressed else @home
pub live river = @trip.river()
pub live river_key = notation.write(@river)
pub live attempt = @log.attempt(@river)
pub live progress = @log.progress(@river)

// The pool that was picked last, and the key of the river that it's in.
var picked: (Text, Size)? = none

// The pool that the keyboard and the tray fill.
pub live selected: Size = match @picked {
  some((key, at)) if key == @river_key => at
  else => advice.first_pool(@attempt)
}

// The last check's marks. They're read only through `verdict`, so they're never out of date.
var checked = Verdict(@attempt)
live verdict = @checked.after(@attempt)
pub live marks = List.filled_by(@attempt.words.size, at => @verdict.shown(at, @progress.dead_ends))

pub live can_check = List
  .filled_by(@marks.size, at => at)
  .any(at => @attempt.holds_own_word(at) and @marks[at] is none)

// This takes a search, so it's read only once the water reaches the sea, and kept for the river.
live alternatives = Alternatives(@river)

pub live other_words: Text? = if @attempt.reaches_sea() {
  @alternatives.sentence(@attempt, @selected)
} else {
  none
}

// Something for the dock to say in place of its advice, until the letters or the selection change.
data Remark { text: Text, attempt: Attempt, at: Size }

var last_remark: Remark? = none

pub live remark: Text? = match @last_remark {
  some(said) if said.attempt == @attempt and said.at == @selected => said.text
  else => none
}

// A mark or a remark that has gone doesn't come back. This hears other tabs, and Back, too.
task forget {
  restart on @attempt, @selected

  @checked = @verdict
  if @remark is none { @last_remark = none }
}

// Counts the times that the player has chosen a river, changed a pool by a letter or a hint, or
// been sent to one by a check.
pub var move_count = 0

pub fn go(trip: Trip) {
  router.push(trip.address())
  @move_count += 1
}

pub fn explore(grade: Grade) -> Trip { :uncharted(making.make(grade, Random.below(1_000_000_000))) }

// After the atlas, there's no end of uncharted rivers.
pub fn go_on() {
  start = if @trip is :charted(index) { index + 1 } else { 0 }
  go(
    if @log.next_unfinished(start: start) is some(index) {
      :charted(index)
    } else {
      explore(:stream)
    }
  )
}

pub fn select(at: Size) { @picked = (@river_key, at) }

pub fn enter(at: Size, typed: Str) {
  select(at)
  current = copy @river
  @saved.change(it => it.enter(current, at, typed))
  @move_count += 1
}

pub fn add_letter(letter: Str) { enter(@selected, "{@attempt.words[@selected]}{letter}") }

pub fn remove_letter() {
  word = copy @attempt.words[@selected]
  enter(@selected, word[..max(word.size - 1, 0)])
}

pub fn take_hint() {
  hint = hints.hint(@attempt, @selected) else return
  notice = hint.notice(@attempt)
  select(hint.at)
  current = copy @river
  @saved.change(it => it.take_hint(current, hint))
  @move_count += 1
  text = notice else return

  // A phone has no room for a toast that keeps clear of the selected pool.
  if sizes.is_phone(Window.size()) and not @attempt.reaches_sea() {
    say(text)
  } else {
    toasts.show(text)
  }
}

pub fn check() {
  report = checking.check(@attempt)
  @saved.change(it => it.record_check(report.verdict))
  @checked = report.verdict
  if report.verdict.first_trouble() is some(at) {
    select(at)
    @last_remark = none
    @move_count += 1
  } else if report.needs_rare_word {
    say("Your words can reach the sea, but only with a rare word.")
  } else {
    say("Your words can reach the sea.")
  }
}

fn say(text: Str) {
  @last_remark = Remark { text, attempt: @attempt, at: @selected }
}

pub action start_over() {
  overlap if running

  current = copy @river
  drained = @saved.change(it => it.drain(current))
  @picked = none
  if await toasts.show_with_button("The river was drained.", "Undo") {
    @saved.change(it => it.restore(current, drained))
  }
}
