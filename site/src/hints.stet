// Hints. A river can have many solutions, so a hint leads to one that keeps the player's own words
// wherever it can.
import ./attempt { Attempt, count_kept, flows, is_kept }
import ./dictionary { is_familiar, is_offensive, is_word }
import ./merit { Judge, shared_start }
import ./river { River, is_solution }
import ./rounds { round_from }
import ./search { Way, all_fit, fits, is_among }

part proofs/hints

// `start` is what the pool should now hold: as much as was right, and one letter more.
pub data Hint { at: Size, start: Text }

// A hint may have to replace a whole word, which would look like a fault if nothing was said. If
// the player has other words, this one may be good, and only clash with them.
pub fn Hint.notice(self, attempt: Attempt) -> Text? {
  if not attempt.holds_word(@at) { return none }
  word = attempt.words[@at].upper_ascii()
  for other in 0..attempt.words.size {
    if other != @at and attempt.holds_own_word(other) {
      return "The hint found no way to the sea with both {word} and your other words."
    }
  }

  "The hint found no way to the sea with {word}."
}

// The page would be choosing this word, since it's neither the player's nor the river's own.
pub spec fn is_brought_in(word: Str, attempt: Attempt, at: Int) -> Bool {
  require 0 <= at < attempt.words.size

  word != attempt.words[at] and word != attempt.river.pools[at].answer
}

// A solution that brings in no offensive word.
pub spec fn is_in_reach(words: [Text], attempt: Attempt) -> Bool {
  is_solution(attempt.river, words) and every at, word in words {
    not (is_brought_in(word, attempt, at) and is_offensive(word))
  }
}

// A solution in reach that brings in no rare word.
pub spec fn is_everyday(words: [Text], attempt: Attempt) -> Bool {
  is_in_reach(words, attempt)
    and every at, word in words { is_familiar(word) or not is_brought_in(word, attempt, at) }
}

// A solution in reach that keeps as many of the player's words as any does. It needs a rare word
// only if it keeps more of them than any everyday one.
pub spec fn is_nearest(goal: [Text], attempt: Attempt) -> Bool {
  is_in_reach(goal, attempt)
    and every words: List<Text> {
      if is_in_reach(words, attempt) { count_kept(words, attempt) <= count_kept(goal, attempt) }
    }
    and (is_everyday(goal, attempt) or every words: List<Text> {
      if is_everyday(words, attempt) { count_kept(words, attempt) < count_kept(goal, attempt) }
    })
}

pub spec fn keeps_all(words: [Text], attempt: Attempt) -> Bool {
  require words.size == attempt.words.size

  every at in 0..words.size { is_kept(words, attempt, at) }
}

// Helps with the selected pool, or with the next that needs it if that one's word will do.
pub fn hint(attempt: Attempt, selected: Size) -> Hint? {
  claim (result is none) == flows(attempt, attempt.words.size - 1)

  // It leads to a nearest solution, and gives just one letter of it that the pool didn't have.
  claim if result is some(found) {
    found.at < attempt.words.size
      and not found.start.bytes.is_prefix_of(attempt.words[found.at].bytes)
      and found.start.bytes[..found.start.size - 1].is_prefix_of(attempt.words[found.at].bytes)
      and any goal: List<Text> {
        is_nearest(goal, attempt) and found.start.bytes.is_prefix_of(goal[found.at].bytes)
      }
  }

  // It never wipes out a word while a solution in reach has all of the player's words.
  claim every words: List<Text> {
    if is_in_reach(words, attempt) and keeps_all(words, attempt) and result is some(found) {
      not attempt.holds_word(found.at)
    }
  }

  // It never fills a pool with an offensive word, unless that's the river's own answer there.
  claim if result is some(found) and found.start.size == attempt.river.pools[found.at].size() {
    not is_offensive(found.start) or found.start == attempt.river.pools[found.at].answer
  }

  if attempt.reaches_sea() { return none }
  goal = nearest_solution(attempt, selected)
  prove every words: List<Text> {
    if is_in_reach(words, attempt) and keeps_all(words, attempt) { keeps_all(goal, attempt) }
  } by {
    keeping_all_is_most(words, goal, attempt)
  }

  for at in round_from(selected, attempt.words.size) {
    if attempt.words[at] == goal[at] { continue }
    return Hint { at, start: goal[at][..shared_start(attempt.words[at], goal[at]) + 1] }
  }

  panic("a solution reaches the sea")
}

fn nearest_solution(attempt: Attempt, selected: Size) -> List<Text> {
  claim is_nearest(result, attempt)

  familiar = dictionary.familiar_words()
  judge = Judge(attempt, selected, familiar)
  everyday = best_with(judge, familiar)

  // The whole list takes far longer to search, and is of no use unless there's a word to save.
  if keeps_every_word(everyday.words, attempt) { return everyday.words }
  widest = best_with(judge, dictionary.accepted_words())
  if widest.merit.kept > everyday.merit.kept { widest.words } else { everyday.words }
}

fn keeps_every_word(words: [Text], attempt: Attempt) -> Bool {
  require words.size == attempt.words.size
  claim result == keeps_all(words, attempt)

  for at, word in words {
    if attempt.holds_word(at) and word != attempt.words[at] { return false }
  }

  true
}

// Returns the best solution that brings in only words of `vocabulary`, and no offensive one.
fn best_with(judge: Judge, vocabulary: [Text]) -> Way {
  proved require every word in vocabulary { is_word(word) }
  claim is_made_from(result.words, judge.attempt, vocabulary)
  claim result.merit.kept == count_kept(result.words, judge.attempt)
  claim every words: List<Text> {
    if is_made_from(words, judge.attempt, vocabulary) {
      count_kept(words, judge.attempt) <= result.merit.kept
    }
  }

  attempt = judge.attempt
  offensive = Set.of(dictionary.offensive_words())
  choices =
    List.filled_by(attempt.words.size, at => choices_for(attempt, at, vocabulary, offensive))
  search.best_solution(judge, choices) else panic("a river's own answers are a solution")
}

// The words that a hint may count on in a pool.
fn choices_for(attempt: Attempt, at: Size, vocabulary: [Text], offensive: Set<Text>) -> List<Text> {
  require at < attempt.words.size
  proved require every word in vocabulary { is_word(word) }
  proved require every text: Text { offensive.has(text) == is_offensive(text) }
  claim are_choices_for(attempt, at, vocabulary, result)

  pool = attempt.river.pools[at]
  var choices: List<Text> = [pool.answer]
  if pool.is_fixed { return choices }
  choices.append(vocabulary.filter(word => word.size == pool.size() and not offensive.has(word)))
  if attempt.holds_word(at) { choices.push(attempt.words[at]) }
  choices
}
