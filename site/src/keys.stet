// The keyboard. Typing goes to the selected pool, wherever on the page the focus is.
import page
import ./advice
import ./game
import ./letters

// The keys that the game has a use for.
type Key = enter | right | left | down | up | escape | home_or_end | backspace | letter

pub fn press(event: KeyEvent) {
  key = key_named(event.key) else return
  if not is_ours(key, event) { return }
  obey(key, event)
  event.prevent_default()
}

fn key_named(name: Str) -> Key? {
  match name {
    "Enter" => :enter
    "ArrowRight" => :right
    "ArrowLeft" => :left
    "ArrowDown" => :down
    "ArrowUp" => :up
    "Escape" => :escape
    "Home" | "End" => :home_or_end
    "Backspace" => :backspace
    else => if name.size == 1 and not letters.typed(name).is_empty() { :letter } else { none }
  }
}

// Says whether the game takes this press, or leaves it to the browser.
fn is_ours(key: Key, event: KeyEvent) -> Bool {
  if event.ctrl or event.meta or event.alt { return false }
  is_in_pool = event.in_text_field

  // In a finished river, a pool is ringed only while it has the focus.
  has_ring = is_in_pool or not game.attempt.reaches_sea()
  match key {
    // On a button, Enter has to press the button. One that's being held may have just done that.
    :enter => is_in_pool or not (event.repeat or page.exists("button:enabled:focus"))
    :right | :left | :down | :up => true
    :escape => has_ring
    :home_or_end => is_in_pool
    // A pool's own field does its typing.
    :backspace | :letter => has_ring and not is_in_pool
  }
}

fn obey(key: Key, event: KeyEvent) {
  (attempt, at) = (copy game.attempt, game.selected)
  count = attempt.words.size
  match key {
    :enter => if attempt.reaches_sea() {
      Window.focus("next")
    } else {
      go_to(advice.next_pool(attempt, at))
    }
    :right => go_to((at + 1) % count)
    :left => go_to((at + count - 1) % count)
    :down => go_to(attempt.river.below(at) else at)
    :up => go_to(attempt.river.pools[at].meeting?.left else at)
    // One that's being held may have been pressed to close a dialog.
    :escape => if not event.repeat { game.enter(at, "") }
    // Left to the browser, these would move the hidden caret away from the end of the word.
    :home_or_end => {}
    :backspace => {
      game.remove_letter()
      go_to(at)
    }
    :letter => {
      game.add_letter(event.key)
      go_to(at)
    }
  }
}

fn go_to(at: Size) {
  game.select(at)
  Window.focus("field-{at}")
}
