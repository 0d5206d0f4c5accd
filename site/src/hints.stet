// Hints. A river can have many solutions, so a hint leads to one that keeps the player's own words
// wherever it can.
import ./attempt { Attempt }
import ./dictionary
import ./letters { can_spell, without }
import ./river { River }

// `start` is what the pool should now hold: as much as was right, and one letter more.
pub data Hint { at: Size, start: Text }

// Helps with the selected pool, or with the next that needs it if that one's word will do.
pub fn hint(attempt: Attempt, selected: Size) -> Hint? {
  if attempt.reaches_sea() { return none }
  goal = nearest_solution(attempt)
  for step in 0..goal.size {
    at = (selected + step) % goal.size
    (word, wanted) = (attempt.words[at], goal[at])
    if word == wanted { continue }
    var right = 0
    while right < word.size and word[right] == wanted[right] { right += 1 }
    return Hint { at, start: wanted[..right + 1] }
  }

  panic("a solution reaches the sea")
}

// Begins with the river's own answers, and then takes on each thing that the player has entered if
// the river can still be finished. Whole words get their turn before unfinished ones.
fn nearest_solution(attempt: Attempt) -> List<Text> {
  river = attempt.river
  familiar = dictionary.familiar_words()
  var solution = river.pools.map(pool => copy pool.answer)
  var choices = List.filled_by(solution.size, at => choices_for(attempt, at, familiar))

  order = List.filled_by(solution.size, at => at).sorted_by(at => not attempt.holds_word(at))
  for at in order {
    entered = attempt.words[at]
    narrowed: List<Text> = if attempt.holds_word(at) {
      [entered]
    } else {
      choices[at].filter(word => word.starts_with(entered))
    }

    wider = replace(edit choices[at], narrowed)
    if choices[at].has(solution[at]) { continue }
    if solve(river, choices) is some(found) { solution = found } else { choices[at] = wider }
  }

  solution
}

// The words that a hint may count on in a pool. The player's own is one of them from the start,
// since a rare word may be the only way to keep another pool's.
fn choices_for(attempt: Attempt, at: Size, familiar: [Text]) -> List<Text> {
  pool = attempt.river.pools[at]
  var choices: List<Text> = [pool.answer]
  if pool.is_fixed { return choices }
  choices.append(familiar.filter(word => word.size == pool.size()))
  if attempt.holds_word(at) { choices.push(attempt.words[at]) }
  choices
}

// Picks one of its choices for each pool, so that the water reaches the sea.
fn solve(river: River, choices: [List<Text>]) -> List<Text>? {
  var solution = List.filled(choices.size, Text(""))
  for word in choices[river.mouth()] {
    if fill(edit solution, river, choices, river.mouth(), word) { return solution }
  }

  none
}

// Puts `word` in a pool, and tries to fill everything upstream of it to match.
fn fill(
  edit solution: List<Text>,
  river: River,
  choices: [List<Text>],
  at: Size,
  word: Str,
) -> Bool {
  solution[at] = word
  meeting = river.pools[at].meeting else return true
  letters = "{word}{meeting.sandbar}"
  for left in choices[meeting.left] {
    if not can_spell(left, letters) { continue }
    rest = without(letters, left)
    for right in choices[meeting.right] {
      if can_spell(right, rest)
          and fill(edit solution, river, choices, meeting.left, left)
          and fill(edit solution, river, choices, meeting.right, right) {
        return true
      }
    }
  }

  false
}
