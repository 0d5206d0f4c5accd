// What's saved in the browser: the player's progress on each river that they've touched.
import json { Json }
import ./atlas
import ./attempt { Attempt }
import ./checking { DeadEnd, Verdict, are_dead }
import ./dictionary { words_are_plain }
import ./hints { Hint }
import ./letters { is_plain, letters_in }
import ./notation { is_same_puzzle, written }
import ./promises { solutions_are_what_win }
import ./prospects { can_win, winning_words }
import ./river { River, is_solution }
import ./rounds { round_from }

// `has_reached_sea` stays true once it's been earned, whatever happens to the words.
pub data Progress {
  words: List<Text> = [],
  hints: Int = 0,
  has_reached_sea: Bool = false,
  checks: Int = 0,
  // Those of all the pools, newest first.
  dead_ends: List<DeadEnd> = [],
}

pub Progress is Json

// The key is the river's notation, so that saved words can never land in a different puzzle.
pub type Logbook { rivers: Map<Text, Progress> = Map() }
  claim every method { stay_finished(old self, self) }
  claim every method { are_finished_fairly(old self, self) }

pub Logbook is Json

spec fn is_finished(log: Logbook, key: Text) -> Bool {
  log.rivers.get(key) is some(progress) and progress.has_reached_sea
}

// A finished river stays finished.
spec fn stay_finished(before: Logbook, after: Logbook) -> Bool {
  every key: Text {
    if is_finished(before, key) { is_finished(after, key) }
  }
}

// A river is only marked as finished along with words that take its water to the sea.
spec fn are_finished_fairly(before: Logbook, after: Logbook) -> Bool {
  every key, progress in after.rivers {
    if progress.has_reached_sea and not is_finished(before, key) {
      any river: River {
        written(river) == key.bytes and is_solution(river, progress.words)
      }
    }
  }
}

// The progress on every other puzzle is as it was.
spec fn changes_only(before: Logbook, after: Logbook, river: River) -> Bool {
  every other: River {
    is_same_puzzle(river, river.pools.size - 1, other, other.pools.size - 1) or every key: Text {
      if key.bytes == written(other) { after.rivers.get(key) == before.rivers.get(key) }
    }
  }
}

spec fn keeps_findings(before: Progress, after: Progress) -> Bool {
  after.checks == before.checks and after.dead_ends == before.dead_ends
}

pub fn Logbook.new() -> Logbook {
  claim result.rivers.size == 0

  Logbook {}
}

pub fn Logbook.progress(self, river: River) -> Progress {
  claim every key: Text {
    if key.bytes == written(river) { result == (@rivers.get(key) else Progress {}) }
  }

  @rivers.get(notation.write(river)) else Progress {}
}

// A river's progress, to change, which starts blank. This isn't a method, since one that lent out
// its progress would break the Logbook's claims.
fn progress_in(edit rivers: Map<Text, Progress>, river: River) -> edit Progress {
  rivers.get_or_insert(notation.write(river), Progress {})
}

// Saved words are entered as if they'd just been typed, since anyone may have edited them.
pub fn Logbook.attempt(self, river: River) -> Attempt {
  spec saved = @progress(river).words
  claim result.river == river
  claim every word in result.words { is_plain(word.bytes) }
  claim every at, pool in river.pools {
    word = if at < saved.size { letters_in(saved[at].bytes) } else { [] }
    pool.is_fixed or result.words[at].bytes == if word.size <= pool.size() { word } else { [] }
  }

  var attempt = Attempt(river)
  prove every pool in river.pools { is_plain(pool.answer.bytes) } by {
    words_are_plain(pool.answer)
  }

  for at, word in @progress(river).words {
    if at < river.pools.size { attempt.enter(at, letters.typed(word)) }
  }

  attempt
}

// Keeps as many of the typed letters as fit in the pool.
pub fn Logbook.enter(edit self, river: River, at: Size, typed: Str) {
  require at < river.pools.size
  claim changes_only(old self, self, river)
  claim @progress(river).hints == old @progress(river).hints
  claim keeps_findings(old @progress(river), @progress(river))
  claim if river.pools[at].is_fixed {
    identical(self, old self)
  } else {
    @progress(river).has_reached_sea
      == (old @progress(river).has_reached_sea or @attempt(river).reaches_sea())
  }

  claim if not river.pools[at].is_fixed {
    @attempt(river).words == old @attempt(river).words
      .with_item_at(at, letters.typed(typed).first_bytes(river.pools[at].size()))
  }

  var attempt = @attempt(river)
  if not attempt.enter(at, letters.typed(typed).first_bytes(river.pools[at].size())) { return }
  @record(attempt)
}

// If the hint replaces a dead end, that's listed.
pub fn Logbook.take_hint(edit self, river: River, hint: Hint) {
  require hint.at < river.pools.size
  spec replaced = DeadEnd { at: hint.at, word: old @attempt(river).words[hint.at] }
  claim changes_only(old self, self, river)
  claim @progress(river).hints == old @progress(river).hints + 1
  claim every at, word in @attempt(river).words {
    at == hint.at or word == (old self).attempt(river).words[at]
  }

  claim @progress(river).checks == old @progress(river).checks
  claim every entry: DeadEnd {
    @progress(river).dead_ends.has(entry)
      == ((old @progress(river)).dead_ends.has(entry)
        or (entry == replaced
          and (old @attempt(river)).holds_own_word(hint.at)
          and not can_win(river, entry.at, entry.word)))
  }

  attempt = @attempt(river)
  entry = DeadEnd { at: hint.at, word: attempt.words[hint.at] }
  is_dead = attempt.holds_own_word(hint.at) and not winning_words(river)[hint.at].has(entry.word)
  @enter(river, hint.at, hint.start)
  edit progress = progress_in(edit @rivers, river)
  progress.hints += 1
  if is_dead { list_first(edit progress.dead_ends, entry) }
}

// Counts a check, and lists the dead ends that it found.
pub fn Logbook.record_check(edit self, verdict: Verdict) {
  spec river = verdict.attempt.river
  spec before = old @progress(river)
  claim changes_only(old self, self, river)

  // No letter changes.
  claim @progress(river)
    == Progress { ..before, checks: before.checks + 1, dead_ends: @progress(river).dead_ends }

  claim every entry: DeadEnd {
    @progress(river).dead_ends.has(entry)
      == (before.dead_ends.has(entry) or verdict.dead_ends().has(entry))
  }

  claim if are_dead(before.dead_ends, river) { are_dead(@progress(river).dead_ends, river) }

  edit progress = progress_in(edit @rivers, verdict.attempt.river)
  progress.checks += 1
  for entry in verdict.dead_ends() { list_first(edit progress.dead_ends, entry) }
}

// One that's already listed keeps its place.
fn list_first(edit listed: List<DeadEnd>, entry: DeadEnd) {
  if not listed.has(entry) { listed.insert(0, entry) }
}

// Starts a river over, and returns what it had, for `restore`.
pub fn Logbook.drain(edit self, river: River) -> Progress {
  claim changes_only(old self, self, river)
  claim result == old @progress(river)
  claim @progress(river) == Progress { has_reached_sea: result.has_reached_sea }

  edit progress = progress_in(edit @rivers, river)
  replace(edit progress, Progress { has_reached_sea: progress.has_reached_sea })
}

// Puts back what was drained, except in a pool where something else has been typed since.
pub fn Logbook.restore(edit self, river: River, drained: Progress) {
  claim changes_only(old self, self, river)
  claim @progress(river).hints == old @progress(river).hints + drained.hints
  claim @progress(river).checks == old @progress(river).checks + drained.checks
  claim every entry: DeadEnd {
    @progress(river).dead_ends.has(entry)
      == ((old @progress(river)).dead_ends.has(entry) or drained.dead_ends.has(entry))
  }

  claim @progress(river).has_reached_sea
    == (old @progress(river).has_reached_sea or @attempt(river).reaches_sea())

  // No pool loses a letter.
  claim every at, word in (old self).attempt(river).words {
    word.bytes.is_prefix_of(@attempt(river).words[at].bytes)
  }

  var attempt = @attempt(river)
  for at, saved in drained.words {
    word = letters.typed(saved)
    if at < river.pools.size and word.starts_with(attempt.words[at]) { attempt.enter(at, word) }
  }

  edit progress = progress_in(edit @rivers, river)
  progress.hints += drained.hints
  progress.checks += drained.checks
  older = drained.dead_ends.filter(entry => not progress.dead_ends.has(entry))
  progress.dead_ends.append(older)
  @record(attempt)
}

// Saves an attempt's words, and marks its river if they reach the sea.
fn Logbook.record(edit self, attempt: Attempt) {
  proved require every word in attempt.words { is_plain(word.bytes) }
  claim changes_only(old self, self, attempt.river)
  claim @attempt(attempt.river) == attempt
  claim @progress(attempt.river).hints == old @progress(attempt.river).hints
  claim keeps_findings(old @progress(attempt.river), @progress(attempt.river))
  claim @progress(attempt.river).has_reached_sea
    == (old @progress(attempt.river).has_reached_sea or attempt.reaches_sea())

  edit progress = progress_in(edit @rivers, attempt.river)
  progress.words = attempt.words
  proof solutions_are_what_win(attempt)
  if attempt.reaches_sea() { progress.has_reached_sea = true }
}

// Returns the first river of the atlas that's unfinished, looking from `start` and round again.
pub fn Logbook.next_unfinished(self, start: Size = 0) -> Size? {
  order = round_from(start, atlas.entries.size)
  try order.first_where(index => not @progress(atlas.entries[index].river).has_reached_sea)
}
