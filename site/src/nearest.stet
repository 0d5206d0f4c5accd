// The solution that's nearest to the player's words. A hint leads to it, and Check calls the words
// that it keeps on course. They differ only in which solutions they count.
import ./attempt { Attempt, count_kept, is_kept }
import ./dictionary { is_familiar, is_offensive }
import ./merit { Judge }
import ./river { is_solution }
import ./search { all_fit, is_candidate }

part proofs/nearest

// Hints count only the solutions that bring in no offensive word. Check counts them all.
pub type Scope = inoffensive | all_solutions

// The page would be choosing this word, since it's neither the player's nor the river's own.
pub spec fn is_brought_in(word: Str, attempt: Attempt, at: Int) -> Bool {
  require 0 <= at < attempt.words.size

  word != attempt.words[at] and word != attempt.river.pools[at].answer
}

pub spec fn is_counted(words: [Text], attempt: Attempt, scope: Scope) -> Bool {
  is_solution(attempt.river, words)
    and (scope == :all_solutions or every at, word in words {
      not (is_brought_in(word, attempt, at) and is_offensive(word))
    })
}

// A solution that counts, and has no rare word.
pub spec fn is_everyday(words: [Text], attempt: Attempt, scope: Scope) -> Bool {
  is_counted(words, attempt, scope)
    and every at, word in words { is_familiar(word) or not is_brought_in(word, attempt, at) }
}

// A solution that keeps as many of the player's words as any that counts. It has a rare word only
// if it keeps more of them than any everyday one.
pub spec fn is_nearest(goal: [Text], attempt: Attempt, scope: Scope) -> Bool {
  is_counted(goal, attempt, scope)
    and every words: List<Text> {
      if is_counted(words, attempt, scope) {
        count_kept(words, attempt) <= count_kept(goal, attempt)
      }
    }
    and (is_everyday(goal, attempt, scope) or every words: List<Text> {
      if is_everyday(words, attempt, scope) {
        count_kept(words, attempt) < count_kept(goal, attempt)
      }
    })
}

pub spec fn keeps_all(words: [Text], attempt: Attempt) -> Bool {
  require words.size == attempt.words.size

  every at in 0..words.size { is_kept(words, attempt, at) }
}

pub data Nearest { words: List<Text>, needs_rare_word: Bool }

// The caller lists each pool's choices of word twice: for the everyday solutions, and for all that
// count. Only the claims use `scope`, which holds the caller to the right choices.
pub fn find(
  judge: Judge,
  scope: Scope,
  everyday_choices: [List<Text>],
  all_choices: fn() -> List<List<Text>>,
) -> Nearest {
  spec attempt = judge.attempt
  proved require all_fit(attempt.river, everyday_choices) and every words: List<Text> {
    is_candidate(words, attempt, everyday_choices) == is_everyday(words, attempt, scope)
  }

  proved require if all_choices() returns choices {
    all_fit(attempt.river, choices) and every words: List<Text> {
      is_candidate(words, attempt, choices) == is_counted(words, attempt, scope)
    }
  }

  claim is_nearest(result.words, attempt, scope)
  claim result.needs_rare_word == not is_everyday(result.words, attempt, scope)

  everyday =
    search.best_solution(judge, everyday_choices) else panic("a river's own answers aren't rare")

  // The rare words take far longer to search, and are of no use unless there's a word to save.
  if not keeps_every_word(everyday.words, judge.attempt) {
    widest = search.best_solution(judge, all_choices()) else panic("a river's own answers count")
    if widest.merit.kept > everyday.merit.kept {
      return Nearest { words: widest.words, needs_rare_word: true }
    }
  }

  Nearest { words: everyday.words, needs_rare_word: false }
}

fn keeps_every_word(words: [Text], attempt: Attempt) -> Bool {
  require words.size == attempt.words.size
  claim result == keeps_all(words, attempt)

  for at, word in words {
    if attempt.holds_word(at) and word != attempt.words[at] { return false }
  }

  true
}
