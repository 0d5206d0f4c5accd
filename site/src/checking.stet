// Check: which of the player's words can reach the sea, and how long each answer stays true.
import json { Json }
import ./attempt { Attempt, flows }
import ./dictionary
import ./merit { Judge }
import ./nearest { Nearest, is_everyday, is_nearest, keeping_more_counts }
import ./prospects { can_win, winning_words }
import ./river { River, answers_are_a_solution, is_solution }

pub table Mark | label: Str {
  dead_end     | "dead end"
  on_course    | "on course"
  clash        | "clash"
}

// A mark, or none, for each pool of an attempt. No mark is ever false.
pub type Verdict { pub readonly attempt: Attempt, pub readonly marks: List<Mark?> }
  claim @marks.size == @attempt.words.size
  claim every at, mark in @marks { mark is none or @attempt.holds_own_word(at) }
  claim every at, mark in @marks {
    mark is none or (mark == Mark.dead_end) != can_win(@attempt.river, at, @attempt.words[at])
  }
  claim any words: List<Text> { stays_on_course(words, @attempt, @marks) }
  claim every words: List<Text> {
    if stays_on_course(words, @attempt, @marks) {
      every at, mark in @marks { mark != Mark.clash or words[at] != @attempt.words[at] }
    }
  }

// A solution that has all the words that are marked as on course.
pub spec fn stays_on_course(words: [Text], attempt: Attempt, marks: [Mark?]) -> Bool {
  is_solution(attempt.river, words) and keeps_course(words, attempt, marks)
}

spec fn keeps_course(words: [Text], attempt: Attempt, marks: [Mark?]) -> Bool {
  marks.size == words.size == attempt.words.size
    and every at, mark in marks { mark != Mark.on_course or words[at] == attempt.words[at] }
}

pub fn Verdict.new(take attempt: Attempt) -> Verdict {
  claim result.attempt == attempt and every mark in result.marks { mark is none }

  marks: List<Mark?> = List.filled(attempt.words.size, none)
  proof answers_are_a_solution(attempt.river)
  Verdict { attempt, marks }
}

// Returns the marks that still stand now that the player has got to `attempt`. A mark goes when its
// word changes, and a clash also goes when a word on course does.
pub fn Verdict.after(self, attempt: Attempt) -> Verdict {
  claim result.attempt == attempt
  claim every at, mark in result.marks {
    mark
      == if attempt.river == @attempt.river
          and attempt.words[at] == @attempt.words[at]
          and (@marks[at] != Mark.clash or keeps_course(attempt.words, @attempt, @marks)) {
            @marks[at]
          } else {
            none
          }
  }

  if attempt.river != @attempt.river { return Verdict(attempt) }
  pools = List.filled_by(@marks.size, at => at)
  has_left_course =
    pools.any(at => @marks[at] == Mark.on_course and attempt.words[at] != @attempt.words[at])
  prove has_left_course != keeps_course(attempt.words, @attempt, @marks)
  marks = pools.map(at => {
    is_gone =
      attempt.words[at] != @attempt.words[at] or (has_left_course and @marks[at] == Mark.clash)
    if is_gone { none } else { @marks[at] }
  })

  prove every words: List<Text> {
    if stays_on_course(words, @attempt, @marks) { stays_on_course(words, attempt, marks) }
  }

  prove every words: List<Text> {
    if stays_on_course(words, attempt, marks) and not has_left_course {
      stays_on_course(words, @attempt, @marks)
    }
  }

  Verdict { attempt, marks }
}

// A word that's been found not to win in a pool.
pub data DeadEnd { at: Size, word: Text }
pub DeadEnd is Json

pub spec fn are_dead(listed: [DeadEnd], river: River) -> Bool {
  every entry in listed { not can_win(river, entry.at, entry.word) }
}

pub fn Verdict.dead_ends(self) -> List<DeadEnd> {
  claim every entry: DeadEnd {
    result.has(entry)
      == (entry.at < @marks.size
        and @marks[entry.at] == Mark.dead_end
        and entry.word == @attempt.words[entry.at])
  }

  var found = List<DeadEnd>()
  for at, mark in @marks {
    if mark == Mark.dead_end { found.push(DeadEnd { at, word: @attempt.words[at] }) }
  }

  found
}

// Returns the mark that a pool shows. A word that's listed as a dead end there needs no check.
pub fn Verdict.shown(self, at: Size, listed: [DeadEnd]) -> Mark? {
  require at < @marks.size
  claim if flows(@attempt, @marks.size - 1) or not @attempt.holds_own_word(at) { result is none }
  claim if not flows(@attempt, @marks.size - 1) and @attempt.holds_own_word(at) {
    is_listed = listed.has(DeadEnd { at, word: @attempt.words[at] })
    result == if @marks[at] is none and is_listed { some(Mark.dead_end) } else { @marks[at] }
  }

  claim if result == Mark.dead_end and are_dead(listed, @attempt.river) {
    not can_win(@attempt.river, at, @attempt.words[at])
  }

  if @marks[at] is none and not listed.has(DeadEnd { at, word: @attempt.words[at] }) { return none }
  if @attempt.reaches_sea() or not @attempt.holds_own_word(at) { return none }
  @marks[at] else Mark.dead_end
}

// Returns the earliest pool that has a dead end or a clash.
pub fn Verdict.first_trouble(self) -> Size? {
  @marks.find_where(mark => mark == Mark.dead_end or mark == Mark.clash)
}

// `needs_rare_word` is about the words that are on course.
pub data Report { verdict: Verdict, needs_rare_word: Bool }

pub fn check(attempt: Attempt) -> Report {
  spec marks = result.verdict.marks
  claim result.verdict.attempt == attempt
  claim every at, mark in marks { (mark is not none) == attempt.holds_own_word(at) }

  // No solution has more of the player's words than one that's on course. That one needs a rare
  // word only if it has more of them than any that doesn't.
  claim any goal: List<Text> {
    stays_on_course(goal, attempt, marks)
      and is_nearest(goal, attempt, :all_solutions)
      and result.needs_rare_word == not is_everyday(goal, attempt, :all_solutions)
      and every at, mark in marks {
        mark is none or mark == Mark.on_course or goal[at] != attempt.words[at]
      }
  }

  winning = winning_words(attempt.river)
  judge = Judge(attempt, 0, dictionary.familiar_words())
  everyday =
    List.filled_by(winning.size, at => winning[at].filter(word => not judge.is_rare(at, word)))
  Nearest { words: goal, needs_rare_word } =
    nearest.find(judge, :all_solutions, everyday, () => winning)
  found = List.filled_by(goal.size, at => mark_for(attempt, at, goal[at], winning[at]))
  prove every words: List<Text> {
    if stays_on_course(words, attempt, found) {
      every at, mark in found { mark != Mark.clash or words[at] != attempt.words[at] }
    }
  } by {
    keeping_more_counts(goal, words, attempt, goal.size)
  }

  Report { verdict: Verdict { attempt, marks: found }, needs_rare_word }
}

fn mark_for(attempt: Attempt, at: Size, goal: Str, winning: [Text]) -> Mark? {
  if not attempt.holds_own_word(at) { return none }
  word = attempt.words[at]
  if word == goal { :on_course } else if winning.has(word) { :clash } else { :dead_end }
}
