// Hints. A river can have many solutions, so a hint leads to one that keeps the player's own words
// wherever it can.
import ./attempt { Attempt, flows, is_kept }
import ./dictionary { is_familiar, is_word }
import ./letters { adds_up, can_spell, is_within, sizes_follow_counts, without }
import ./river {
  Meeting, River, all_drain_into_the_mouth, drains_into, flows_into_one, is_solution,
  only_a_junction_is_fed, streams_are_apart, suits,
}

part proofs/hints

// `start` is what the pool should now hold: as much as was right, and one letter more.
pub data Hint { at: Size, start: Text }

// A hint may have to replace a whole word, which would look like a fault if nothing was said. If
// the player has other words, this one may be good, and only clash with them.
pub fn Hint.notice(self, attempt: Attempt) -> Text? {
  if not attempt.holds_word(@at) { return none }
  word = attempt.words[@at].upper_ascii()
  for other, pool in attempt.river.pools {
    if other != @at and not pool.is_fixed and attempt.holds_word(other) {
      return "The hint found no way to the sea with both {word} and your other words."
    }
  }

  "The hint found no way to the sea with {word}."
}

// A solution that needs no rare word, apart from the river's own and the player's.
pub spec fn is_in_reach(words: [Text], attempt: Attempt) -> Bool {
  is_solution(attempt.river, words) and every at, word in words {
    is_familiar(word) or word == attempt.river.pools[at].answer or word == attempt.words[at]
  }
}

// A solution in reach that keeps as many of the player's words as any does.
pub spec fn is_nearest(goal: [Text], attempt: Attempt) -> Bool {
  is_in_reach(goal, attempt) and every words: List<Text> {
    if is_in_reach(words, attempt) { count_kept(words, attempt) <= count_kept(goal, attempt) }
  }
}

// The number of pools that already have this solution's word.
pub spec fn count_kept(words: [Text], attempt: Attempt) -> Int {
  require words.size == attempt.words.size

  range_list(0, words.size).count(at => words[at] == attempt.words[at])
}

pub spec fn keeps_all(words: [Text], attempt: Attempt) -> Bool {
  require words.size == attempt.words.size

  every at in 0..words.size { is_kept(words, attempt, at) }
}

pub spec fn keeps_as_much(words: [Text], other: [Text], attempt: Attempt) -> Bool {
  require words.size == other.size == attempt.words.size

  every at in 0..words.size {
    is_kept(words, attempt, at) or not is_kept(other, attempt, at)
  }
}

// Helps with the selected pool, or with the next that needs it if that one's word will do.
pub fn hint(attempt: Attempt, selected: Size) -> Hint? {
  claim (result is none) == flows(attempt, attempt.words.size - 1)

  // It leads to a nearest solution, and gives just one letter of it that the pool didn't have.
  claim if result is some(found) {
    found.at < attempt.words.size
      and not found.start.bytes.is_prefix_of(attempt.words[found.at].bytes)
      and found.start.bytes[..found.start.size - 1].is_prefix_of(attempt.words[found.at].bytes)
      and any goal: List<Text> {
        is_nearest(goal, attempt) and found.start.bytes.is_prefix_of(goal[found.at].bytes)
      }
  }

  // It never wipes out a word while a solution in reach has all of the player's words.
  claim every words: List<Text> {
    if is_in_reach(words, attempt) and keeps_all(words, attempt) and result is some(found) {
      not attempt.holds_word(found.at)
    }
  }

  if attempt.reaches_sea() { return none }
  var search = nearest_solutions(attempt)
  for step in 0..attempt.words.size {
    at = (selected + step) % attempt.words.size
    word = attempt.words[at]
    if word == search.solution[at] { continue }
    search.keep_start(at, word)
    wanted = search.solution[at]
    var right = 0
    while right < word.size and word[right] == wanted[right] { right += 1 }
    return Hint { at, start: wanted[..right + 1] }
  }

  panic("a solution reaches the sea")
}

// Begins with the river's own answers, and then takes on each thing that the player has entered if
// the river can still be finished. Whole words get their turn before unfinished ones.
fn nearest_solutions(attempt: Attempt) -> Search {
  claim result.river == attempt.river
  claim every words: List<Text> {
    if is_solution(attempt.river, words) and is_among(words, result.choices) {
      is_nearest(words, attempt)
    }
  }

  var search = Search(attempt)
  spec widest = search.choices
  for at, entered in attempt.words {
    invariant has_tried_words(attempt, widest, search.choices, at)

    if attempt.holds_word(at) { search.narrow(at, [entered]) }
  }

  spec with_words = search.choices
  for at, entered in attempt.words {
    invariant search.river == attempt.river and is_narrower(search.choices, with_words)

    if attempt.holds_word(at) { continue }
    search.narrow(at, search.choices[at].filter(word => word.starts_with(entered)))
  }

  prove every words: List<Text> {
    if is_solution(attempt.river, words) and is_among(words, search.choices) {
      is_nearest(words, attempt)
    }
  } by {
    is_nearest_if_ruled_out(attempt, widest, with_words, words)
  }

  search
}

// The words that each pool may still have, and a solution that's made of them.
type Search { river: River, choices: List<List<Text>>, solution: List<Text> }
  claim all_fit(@river, @choices)
  claim is_solution(@river, @solution) and is_among(@solution, @choices)

fn Search.new(attempt: Attempt) -> Search {
  claim result.river == attempt.river
  claim every at, choices in result.choices { are_choices_for(attempt, at, choices) }

  familiar = dictionary.familiar_words()
  Search {
    river: attempt.river,
    choices: List.filled_by(attempt.words.size, at => choices_for(attempt, at, familiar)),
    solution: attempt.river.pools.map(pool => copy pool.answer),
  }
}

// Leaves a pool just these of its choices, unless the river then couldn't be finished.
fn Search.narrow(edit self, at: Size, take narrowed: List<Text>) {
  require at < @choices.size
  proved require every word in narrowed { @choices[at].has(word) }
  claim @river == old @river
  claim @choices == old @choices.with_item_at(at, narrowed)
    or (@choices == old @choices
      and every word in narrowed { is_ruled_out(@river, @choices, at, word) })

  wider = replace(edit @choices[at], narrowed)
  if @choices[at].has(@solution[at]) { return }
  if solve(@river, @choices) is some(found) { @solution = found } else { @choices[at] = wider }
}

// Takes on as many of the first letters of `entered` as the river can still be finished with.
fn Search.keep_start(edit self, at: Size, entered: Str) {
  require at < @choices.size
  claim @river == old @river and is_narrower(@choices, old @choices)

  for size in 1..=entered.size {
    start = entered[..size]
    @narrow(at, @choices[at].filter(word => word.starts_with(start)))
    if not @solution[at].starts_with(start) { return }
  }
}

// The words that a hint may count on in a pool. The player's own is one of them from the start,
// since a rare word may be the only way to keep another pool's.
fn choices_for(attempt: Attempt, at: Size, familiar: [Text]) -> List<Text> {
  require at < attempt.words.size
  proved require every text: Text { familiar.has(text) == is_familiar(text) }
  proved require every word in familiar { is_word(word) }
  claim are_choices_for(attempt, at, result)

  pool = attempt.river.pools[at]
  var choices: List<Text> = [pool.answer]
  if pool.is_fixed { return choices }
  choices.append(familiar.filter(word => word.size == pool.size()))
  if attempt.holds_word(at) { choices.push(attempt.words[at]) }
  choices
}

// Picks one of its choices for each pool, so that the water reaches the sea.
fn solve(river: River, choices: [List<Text>]) -> List<Text>? {
  proved require all_fit(river, choices)
  claim if result is some(found) { is_solution(river, found) and is_among(found, choices) }
  claim every words: List<Text> {
    if is_solution(river, words) and is_among(words, choices) { result is not none }
  }

  proof all_drain_into_the_mouth(river)
  var solution = List.filled(choices.size, Text(""))
  for tried, word in choices[river.mouth()] {
    invariant every earlier in choices[river.mouth()][..tried] {
      is_ruled_out(river, choices, river.mouth(), earlier)
    }

    if fill(edit solution, river, choices, river.mouth(), word) { return solution }
  }

  none
}

// Puts `word` in a pool, and tries to fill everything upstream of it to match.
fn fill(
  edit solution: List<Text>,
  river: River,
  choices: [List<Text>],
  at: Size,
  word: Str,
) -> Bool {
  proved require all_fit(river, choices)
    and at < solution.size == choices.size
    and choices[at].has(word)
  claim solution.size == old solution.size
  claim is_same_elsewhere(river, solution, old solution, at)
  claim if result {
    solution[at] == word and is_filled(river, choices, solution, at)
  }

  claim if not result { is_ruled_out(river, choices, at, word) }

  solution[at] = word
  proof only_a_junction_is_fed(river, at)
  meeting = river.pools[at].meeting else return true
  proof streams_are_apart(river, at, meeting)
  letters = "{word}{meeting.sandbar}"
  for tried, left in choices[meeting.left] {
    invariant every words: List<Text> {
      if is_solution(river, words) and is_among(words, choices) and words[at] == word {
        not choices[meeting.left][..tried].has(words[meeting.left])
      }
    }

    if not can_spell(left, letters) { continue }
    rest = without(letters, left)
    for also_tried, right in choices[meeting.right] {
      invariant solution.size == choices.size and solution[at] == word
      invariant every words: List<Text> {
        if is_solution(river, words)
            and is_among(words, choices)
            and words[at] == word
            and words[meeting.left] == left {
          not choices[meeting.right][..also_tried].has(words[meeting.right])
        }
      }

      if not can_spell(right, rest) { continue }
      if not fill(edit solution, river, choices, meeting.left, left) { continue }
      spec half_filled = solution
      if fill(edit solution, river, choices, meeting.right, right) {
        proof what_fits_adds_up(river, at, meeting, word, left, right)
        proof stays_filled(river, choices, half_filled, solution, meeting.left)
        return true
      }
    }
  }

  false
}
