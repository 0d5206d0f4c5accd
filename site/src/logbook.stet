// What's saved in the browser: the player's progress on each river that they've touched.
import json { Json }
import ./atlas
import ./attempt { Attempt }
import ./hints { Hint }
import ./letters
import ./notation
import ./river { River }

// `has_reached_sea` stays true once it's been earned, whatever happens to the words.
pub data Progress { words: List<Text> = [], hints: Int = 0, has_reached_sea: Bool = false }
pub Progress is Json

// The key is the river's notation, so that saved words can never land in a different puzzle.
pub type Logbook { rivers: Map<Text, Progress> = Map() }
pub Logbook is Json

pub fn Logbook.new() -> Logbook { Logbook {} }

pub fn Logbook.progress(self, river: River) -> Progress {
  @rivers.get(notation.write(river)) else Progress {}
}

// Saved words are entered as if they'd just been typed, since anyone may have edited them.
pub fn Logbook.attempt(self, river: River) -> Attempt {
  var attempt = Attempt(river)
  for at, word in @progress(river).words {
    if at < river.pools.size { attempt.enter(at, letters.typed(word)) }
  }

  attempt
}

// Keeps as many of the typed letters as fit in the pool.
pub fn Logbook.enter(edit self, river: River, at: Size, typed: Str) {
  var attempt = @attempt(river)
  if not attempt.enter(at, letters.typed(typed).first_bytes(river.pools[at].size())) { return }
  edit progress = @rivers.get_or_insert(notation.write(river), Progress {})
  progress.words = attempt.words
  if attempt.reaches_sea() { progress.has_reached_sea = true }
}

pub fn Logbook.take_hint(edit self, river: River, hint: Hint) {
  @enter(river, hint.at, hint.start)
  @rivers.get_or_insert(notation.write(river), Progress {}).hints += 1
}

// Replaces the words and the count of hints, as when the player starts over or undoes that.
pub fn Logbook.rewind(edit self, river: River, words: [Text], hint_count: Int) {
  edit progress = @rivers.get_or_insert(notation.write(river), Progress {})
  progress.words = words
  progress.hints = hint_count
}

// Returns the first river of the atlas that's unfinished, looking from `start` and round again.
pub fn Logbook.next_unfinished(self, start: Size = 0) -> Size? {
  count = atlas.entries.size
  order = List.filled_by(count, step => (start + step) % count)
  try order.first_where(index => not @progress(atlas.entries[index].river).has_reached_sea)
}
