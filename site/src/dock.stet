// The bar in the sea, which has advice and letters for the selected pool.
import icons { Icon }
import ./advice
import ./attempt { Attempt }
import ./game
import ./letters { capitals }
import ./logbook { Progress }

pub view Dock() {
  live is_finished = game.attempt.reaches_sea()
  live is_untouched = game.attempt == Attempt(game.river)
    and game.progress.checks == 0
    and game.progress.dead_ends.is_empty()

  // The advice may take a search of the word list, so it isn't worked out again for each letter.
  live settled = without_start(game.attempt, game.selected)
  live mark = game.marks[game.selected]
  live sentence = advice.sentence(@settled, game.selected, mark: @mark)

  <footer>
    <p id="advice" role="status">
      if @is_finished {
        <strong>"The river has reached the sea!"</strong>
      } else {
        {game.remark else @sentence}
      }
    </p>
    // This is there even while it's empty, or a screen reader would miss its first sentence.
    <p id="other-words" role="status">
      if game.other_words is some(text) { {text} }
    </p>
    <div class="controls">
      if @is_finished { <Ending/> } else { <Tray attempt={game.attempt} at={game.selected}/> }
      <div class="tools steady">
        if not @is_finished {
          <button disabled={not game.can_check} on.click={game.check()}>
            <Icon name={icons.search_check}/>"Check"
          </button>
        }
        // Hint's place stays empty at the end, so that one press too many does nothing. Unless it
        // could take the focus, a phone would give a tap there to the nearest button.
        <div tabindex="-1" class.vacant={@is_finished}>
          <button disabled={@is_finished} on.click={game.take_hint()}>
            <Icon name={icons.lightbulb}/>"Hint"
          </button>
        </div>
        <button disabled={@is_untouched} on.click={game.start_over()}>
          <Icon name={icons.rotate_ccw}/>"Start over"
        </button>
      </div>
    </div>
    if not @is_finished { <DeadEnds at={game.selected}/> }
  </footer>
}

// Empties a pool that's only half typed, which makes no difference to its advice.
fn without_start(take attempt: Attempt, at: Size) -> Attempt {
  if not attempt.is_full(at) { attempt.enter(at, "") }
  attempt
}

view Ending() {
  <p id="score">{score(game.attempt, game.progress)}</p>
  <button id="next" on.click={game.go_on()}>"Next river" <Icon name={icons.arrow_right}/></button>
}

fn score(attempt: Attempt, progress: Progress) -> Text {
  found = attempt.river.pools.count(pool => not pool.is_fixed).with_noun("word", "words")
  hints = if progress.hints == 0 { "no hints" } else { progress.hints.with_noun("hint", "hints") }
  if progress.checks > 0 {
    "{found}, with {progress.checks.with_noun("check", "checks")} and {hints}."
  } else if progress.hints > 0 {
    "{found}, with {hints}."
  } else {
    "{found}, and {hints}."
  }
}

view DeadEnds(at: Size) {
  live listed = game.progress.dead_ends.filter(entry => entry.at == at)

  if not @listed.is_empty() {
    <p id="dead-ends">
      <span>"Dead ends here:"</span>
      for place, entry in @listed key place { <s>{entry.word.upper_ascii()}</s> }
    </p>
  }
}

// The letters that the pool can be made of, as buttons. Each is spent while the word is using it.
view Tray(attempt: Attempt, at: Size) {
  var shuffles = 0
  live offered = match advice.offer(attempt, at) {
    :letters(found) if not attempt.river.pools[at].is_fixed => advice.shuffled(found, @shuffles)
    else => []
  }

  // A letter that's clicked gives up the focus, or Enter would press it again. The pool can't take
  // it, since that would open a phone's keyboard.
  fn add(letter: Str, press: PointerEvent) {
    game.add_letter(letter)
    if press.click_count > 0 and not game.attempt.reaches_sea() { Window.focus("tray") }
  }

  if not @offered.is_empty() {
    <div id="tray" class="tray" role="group" aria-label="Letters for this pool" tabindex="-1">
      for place, letter in capitals(@offered) key place {
        <button
          class="plain letter"
          disabled={is_spent(@offered, place, attempt.words[at])}
          on.click={add(letter, event)}
        >
          {letter}
        </button>
      }
    </div>
    <div class="tools">
      <button class="icon" aria-label="Shuffle" title="Shuffle" on.click={@shuffles += 1}>
        <Icon name={icons.shuffle}/>
      </button>
      <button
        class="icon"
        aria-label="Take back a letter"
        title="Take back a letter"
        disabled={attempt.words[at].is_empty()}
        on.click={game.remove_letter()}
      >
        <Icon name={icons.delete}/>
      </button>
    </div>
  }
}

// Where a letter is offered more than once, the word uses its copies from the left.
fn is_spent(offered: [u8], place: Size, word: Str) -> Bool {
  letter = offered[place]
  offered[..place].count(it => it == letter) < word.bytes.count(it => it == letter)
}
