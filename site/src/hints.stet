// Hints. A river can have many solutions, so a hint leads to one that keeps the player's own words
// wherever it can.
import ./attempt { Attempt, flows }
import ./dictionary { is_offensive, is_word }
import ./merit { Judge, shared_start }
import ./nearest { is_brought_in, is_counted, is_nearest, keeping_all_is_most, keeps_all }
import ./rounds { round_from }
import ./search { fits }

part proofs/hints

// `start` is what the pool should now hold: as much as was right, and one letter more.
pub data Hint { at: Size, start: Text }

// A hint may have to replace a whole word, which would look like a fault if nothing was said. If
// the player has other words, this one may be good, and only clash with them.
pub fn Hint.notice(self, attempt: Attempt) -> Text? {
  if not attempt.holds_word(@at) { return none }
  word = attempt.words[@at].upper_ascii()
  for other in 0..attempt.words.size {
    if other != @at and attempt.holds_own_word(other) {
      return "The hint found no way to the sea with both {word} and your other words."
    }
  }

  "The hint found no way to the sea with {word}."
}

// Helps with the selected pool, or with the next that needs it if that one's word will do.
pub fn hint(attempt: Attempt, selected: Size) -> Hint? {
  claim (result is none) == flows(attempt, attempt.words.size - 1)

  // It leads to a nearest solution, and gives just one letter of it that the pool didn't have.
  claim if result is some(found) {
    found.at < attempt.words.size
      and not found.start.bytes.is_prefix_of(attempt.words[found.at].bytes)
      and found.start.bytes[..found.start.size - 1].is_prefix_of(attempt.words[found.at].bytes)
      and any goal: List<Text> {
        is_nearest(goal, attempt, :inoffensive)
          and found.start.bytes.is_prefix_of(goal[found.at].bytes)
      }
  }

  // It never wipes out a word while a solution that it counts has all of the player's words.
  claim every words: List<Text> {
    if is_counted(words, attempt, :inoffensive)
        and keeps_all(words, attempt)
        and result is some(found) {
      not attempt.holds_word(found.at)
    }
  }

  // It never fills a pool with an offensive word, unless that's the river's own answer there.
  claim if result is some(found) and found.start.size == attempt.river.pools[found.at].size() {
    not is_offensive(found.start) or found.start == attempt.river.pools[found.at].answer
  }

  if attempt.reaches_sea() { return none }
  goal = nearest_solution(attempt, selected)
  prove every words: List<Text> {
    if is_counted(words, attempt, :inoffensive) and keeps_all(words, attempt) {
      keeps_all(goal, attempt)
    }
  } by {
    keeping_all_is_most(words, goal, attempt)
  }

  for at in round_from(selected, attempt.words.size) {
    if attempt.words[at] == goal[at] { continue }
    return Hint { at, start: goal[at][..shared_start(attempt.words[at], goal[at]) + 1] }
  }

  panic("a solution reaches the sea")
}

fn nearest_solution(attempt: Attempt, selected: Size) -> List<Text> {
  claim is_nearest(result, attempt, :inoffensive)

  familiar = dictionary.familiar_words()
  nearest.find(
    Judge(attempt, selected, familiar),
    :inoffensive,
    choices_from(familiar, attempt),
    () => choices_from(dictionary.accepted_words(), attempt),
  ).words
}

// Returns each pool's choices, which bring in only words of `vocabulary`, and no offensive one.
fn choices_from(vocabulary: [Text], attempt: Attempt) -> List<List<Text>> {
  proved require every word in vocabulary { is_word(word) }
  claim result.size == attempt.words.size
  claim every at, choices in result { are_choices_for(attempt, at, vocabulary, choices) }

  offensive = Set.of(dictionary.offensive_words())
  List.filled_by(attempt.words.size, at => choices_for(attempt, at, vocabulary, offensive))
}

// The words that a hint may count on in a pool.
fn choices_for(attempt: Attempt, at: Size, vocabulary: [Text], offensive: Set<Text>) -> List<Text> {
  require at < attempt.words.size
  proved require every word in vocabulary { is_word(word) }
  proved require every text: Text { offensive.has(text) == is_offensive(text) }
  claim are_choices_for(attempt, at, vocabulary, result)

  pool = attempt.river.pools[at]
  var choices: List<Text> = [pool.answer]
  if pool.is_fixed { return choices }
  choices.append(vocabulary.filter(word => word.size == pool.size() and not offensive.has(word)))
  if attempt.holds_word(at) { choices.push(attempt.words[at]) }
  choices
}
