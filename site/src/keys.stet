// The keyboard. Typing goes to the selected pool, wherever on the page the focus is.
import page
import ./advice
import ./game
import ./letters

pub fn press(event: KeyEvent) {
  if event.ctrl or event.meta or event.alt { return }
  (attempt, at) = (copy game.attempt, game.selected)
  count = attempt.words.size
  match event.key {
    // On a button, Enter has to press the button. One that's being held may have just done that.
    "Enter" if not event.in_text_field and (event.repeat or page.exists("button:enabled:focus")) =>
      return
    "Enter" if attempt.reaches_sea() => Window.focus("next")
    "Enter" => go_to(advice.next_pool(attempt, at))
    "ArrowRight" => go_to((at + 1) % count)
    "ArrowLeft" => go_to((at + count - 1) % count)
    "ArrowDown" => go_to(attempt.river.below(at) else at)
    "ArrowUp" => go_to(attempt.river.pools[at].meeting?.left else at)
    // In a finished river, a pool is ringed only while it has the focus.
    _ if attempt.reaches_sea() and not event.in_text_field => return
    // One that's being held may have been pressed to close a dialog.
    "Escape" => if not event.repeat { game.enter(at, "") }
    // These would move the hidden caret away from the end of the word.
    "Home" | "End" if event.in_text_field => {}
    _ if event.in_text_field => return
    "Backspace" => {
      game.remove_letter()
      go_to(at)
    }
    else => {
      if event.key.size != 1 or letters.typed(event.key).is_empty() { return }
      game.add_letter(event.key)
      go_to(at)
    }
  }

  event.prevent_default()
}

fn go_to(at: Size) {
  game.select(at)
  Window.focus("field-{at}")
}
