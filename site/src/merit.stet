// How well a solution suits what the player has entered.
import ./attempt { Attempt }
import ./rounds { round_from }

// A solution's merit is the sum of its words'. Each field only breaks ties in those before it.
pub data Merit {
  // How many of the player's whole words it keeps.
  kept: Int,
  // Which ones they are, counting from upstream on the left.
  earliest_kept: Int,
  // How many of its words aren't rare. This comes before starts, which aren't worth a rare word.
  not_rare: Int,
  // Which half-typed words it goes on with.
  earliest_starts: Int,
  // How much it keeps of the starts of mistyped or replaced words.
  right_letters: Int,
  // How many of the river's own answers it has.
  answers: Int,
}

pub Merit is Ordered

pub fn Merit.plus(self, other: Merit) -> Merit {
  claim result.kept == @kept + other.kept

  Merit {
    kept: @kept + other.kept,
    earliest_kept: @earliest_kept + other.earliest_kept,
    not_rare: @not_rare + other.not_rare,
    earliest_starts: @earliest_starts + other.earliest_starts,
    right_letters: @right_letters + other.right_letters,
    answers: @answers + other.answers,
  }
}

// A pool's precedence is more than those of all the later pools together, and a letter's worth is
// more than those of all the letters in the pools that a hint would come to later.
pub type Judge {
  pub readonly attempt: Attempt,
  familiar: Set<Text>,
  precedence: List<Int>,
  letter_worth: List<Int>,
}

pub fn Judge.new(attempt: Attempt, selected: Size, familiar: [Text]) -> Judge {
  claim result.attempt == attempt
  claim every at, entered in attempt.words {
    every word: Text {
      result.is_rare(at, word)
        == not (word == entered or word == attempt.river.pools[at].answer or familiar.has(word))
    }
  }

  count = attempt.words.size
  var letter_worth = List.filled(count, 0), worth = 1
  for at in reverse round_from(selected, count) {
    letter_worth[at] = worth
    worth *= attempt.words[at].size + 1
  }

  Judge {
    attempt,
    familiar: Set.of(familiar),
    precedence: List.filled_by(count, at => 1 << (count - at)),
    letter_worth,
  }
}

pub fn Judge.merit(self, at: Size, word: Str) -> Merit {
  require at < @attempt.words.size
  claim result.kept == Int(word == @attempt.words[at])

  (entered, answer) = (@attempt.words[at], @attempt.river.pools[at].answer)
  right = shared_start(entered, word)
  Merit {
    kept: Int(word == entered),
    earliest_kept: Int(word == entered) * @precedence[at],
    not_rare: Int(not @is_rare(at, word)),
    earliest_starts: Int(right == entered.size) * @precedence[at],
    right_letters: right * @letter_worth[at],
    answers: Int(word == answer),
  }
}

// A word is rare unless it's familiar, or it's the player's own or the river's answer in this pool.
pub fn Judge.is_rare(self, at: Size, word: Str) -> Bool {
  require at < @attempt.words.size

  word != @attempt.words[at] and word != @attempt.river.pools[at].answer and not @familiar.has(word)
}

// Returns how many letters two words start with in common.
pub fn shared_start(word: Str, other: Str) -> Size {
  claim result <= min(word.size, other.size) and word.bytes[..result] == other.bytes[..result]
  claim result == min(word.size, other.size) or word[result] != other[result]

  var size = 0
  while size < min(word.size, other.size) and word[size] == other[size] { size += 1 }
  size
}
