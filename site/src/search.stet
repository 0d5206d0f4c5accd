// Finds a river's best solution. It works downstream, and keeps only the best way to each word of
// each pool, since nothing below a pool depends on how its word was reached.
import ./fingerprint { fingerprint }
import ./letters { balance }
import ./merit { Judge, Merit }
import ./river { Meeting, River }

// Words for one pool and all those upstream of it. What it has for the other pools means nothing.
pub data Way { words: List<Text>, merit: Merit }

// The ways to one pool, filed under the fingerprint of their word there.
type Ways = Map<Int, List<Way>>

// Picks one of its choices for each pool, so that the water reaches the sea with the most merit.
pub fn best_solution(judge: Judge, choices: [List<Text>]) -> Way? {
  ways = ways_to(judge, choices, judge.attempt.river.mouth()).values().flat_map(it => it)
  ways.max_by(way => way.merit)
}

fn ways_to(judge: Judge, choices: [List<Text>], at: Size) -> Ways {
  var ways = Ways()
  meeting = judge.attempt.river.pools[at].meeting else {
    for word in choices[at] {
      way = Way { words: List.filled(choices.size, word), merit: judge.merit(at, word) }
      ways.get_or_insert(fingerprint(word), []).push(way)
    }

    return ways
  }

  (lefts, rights) = (ways_to(judge, choices, meeting.left), ways_to(judge, choices, meeting.right))
  for word in choices[at] {
    way = best_way(judge, at, meeting, word, lefts, rights) else continue
    ways.get_or_insert(fingerprint(word), []).push(way)
  }

  ways
}

// Returns the best way to have `word` in a junction, given the ways to its two tributaries.
fn best_way(
  judge: Judge,
  at: Size,
  meeting: Meeting,
  word: Str,
  lefts: Ways,
  rights: Ways,
) -> Way? {
  river = judge.attempt.river
  letters = word.bytes + meeting.sandbar.bytes
  (total, own) = (fingerprint(letters), judge.merit(at, word))
  var best: Way? = none
  for part in fingerprint.of_parts(letters, river.pools[meeting.left].size()) {
    left_ways = lefts.get(part) else continue
    right_ways = rights.get(total - part) else continue
    for left in left_ways {
      for right in right_ways {
        merit = own.plus(left.merit).plus(right.merit)
        if best is some(rival) and merit <= rival.merit { continue }
        (left_word, right_word) = (left.words[meeting.left], right.words[meeting.right])
        if not balance(word, left_word, right_word, meeting.sandbar).is_exact() { continue }
        var words = left.words
        copy_upstream(edit words, right.words, river, meeting.right)
        words[at] = word
        best = Way { words, merit }
      }
    }
  }

  best
}

fn copy_upstream(edit words: List<Text>, source: [Text], river: River, at: Size) {
  words[at] = source[at]
  meeting = river.pools[at].meeting else return
  copy_upstream(edit words, source, river, meeting.left)
  copy_upstream(edit words, source, river, meeting.right)
}
