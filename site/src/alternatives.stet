// What else could have reached the sea: the other words for each pool of a finished river.
import ./attempt { Attempt, flows }
import ./dictionary { is_familiar, is_offensive }
import ./prospects { can_win, winning_words }
import ./river { River }

const most_shown = 6

// The words that may be shown for each pool, in order. They take a search of the whole word list,
// and depend only on the river, so one of these serves for every pool and every solution.
pub type Alternatives { pub readonly river: River, lists: List<List<Text>> }
  claim @lists.size == @river.pools.size
  claim every at, words in @lists {
    every word: Text {
      words.has(word) == (can_win(@river, at, word) and not is_offensive(word))
    }
  }
  claim every words in @lists { is_in_order(words) }

// Familiar words come first, each group is in alphabetical order, and no word comes twice.
pub spec fn is_in_order(words: [Text]) -> Bool {
  every later in 0..words.size {
    every earlier in 0..later {
      (one, other) = (words[earlier], words[later])
      if is_familiar(one) == is_familiar(other) { one < other } else { is_familiar(one) }
    }
  }
}

pub fn Alternatives.new(take river: River) -> Alternatives {
  claim result.river == river

  familiar = Set.of(dictionary.familiar_words())
  offensive = Set.of(dictionary.offensive_words())
  lists = winning_words(river).map(words => arrange(words, familiar, offensive))
  Alternatives { river, lists }
}

fn arrange(words: [Text], familiar: Set<Text>, offensive: Set<Text>) -> List<Text> {
  proved require every word: Text { familiar.has(word) == is_familiar(word) }
  claim every word: Text {
    result.has(word) == (words.has(word) and not offensive.has(word))
  }

  claim is_in_order(result)

  Set.of(words)
    .keys()
    .filter(word => not offensive.has(word))
    .sorted_by(word => (not familiar.has(word), word[..]))
}

// Returns the words that could stand in a pool in place of the player's.
pub fn Alternatives.others(self, attempt: Attempt, at: Size) -> List<Text>? {
  require attempt.river == @river and at < attempt.words.size

  // Nothing is given away while the water is short of the sea.
  claim (result is not none) == flows(attempt, attempt.words.size - 1)
  claim if result is some(words) {
    is_in_order(words) and every word: Text {
      words.has(word)
        == (can_win(attempt.river, at, word)
          and word != attempt.words[at]
          and not is_offensive(word))
    }
  }

  if not attempt.reaches_sea() { return none }
  @lists[at].filter(word => word != attempt.words[at])
}

pub fn Alternatives.sentence(self, attempt: Attempt, at: Size) -> Text? {
  require attempt.river == @river and at < attempt.words.size
  claim (result is not none) == flows(attempt, attempt.words.size - 1)

  others = try @others(attempt, at)
  if @river.pools[at].is_fixed {
    return "Pick one of your own words to see what else could go there."
  }

  word = attempt.words[at].upper_ascii()
  if others.is_empty() { return "No other words to show for {word}." }
  shown = others[..min(others.size, most_shown)].join(", ").upper_ascii()
  more = if others.size > most_shown { " and {others.size - most_shown} more" } else { "" }
  "Instead of {word}: {shown}{more}."
}
