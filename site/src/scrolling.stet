// Keeps the selected pool in view. Three things can cover it: the dock, the notices while one of
// them offers to undo Start over, and a bad link's message. The page scrolls after each move, and
// when those notices come to lie over the selected pool. Otherwise the player scrolls freely.
import browser
import page { Rect }
import ./game

// This goes just below the map, where it deepens the sea so that even the last pool can be scrolled
// clear of the notices. A map that `is_all_in_view` is never measured, which lets most tests do
// without Chromium.
pub view KeepSelectionInView(is_all_in_view: Bool) {
  live may_undo_cover_pool = game.start_over.running and not is_all_in_view
  var last_measured: Rect? = none
  live notices: Rect? = if @may_undo_cover_pool { @last_measured } else { none }

  task follow_moves {
    restart on game.move_count

    if is_all_in_view { return }

    // By the next frame the move is drawn, and Back has restored the old scroll position.
    _ = await Window.next_frame()
    bring_into_view(game.selected)
  }

  task measure_notices {
    run while @may_undo_cover_pool

    await page.watch_rect(".toasts", box => @last_measured = box)
  }

  // A notice may come over the selected pool, or the keys may select one that's under a notice.
  task dodge_notices {
    restart on @notices, game.selected

    cover = @notices else return
    _ = await Window.next_frame()
    if boxes_of(game.selected).any(box => box.overlaps(cover)) { bring_into_view(game.selected) }
  }

  <div style.border-bottom="{@notices?.height else 0.0}px solid var(--sea)"></div>
}

// A pool's tiles and signs, as pool.stet draws them. Empty notes have no height, so nothing can
// cover them, but the gap above them is kept in view.
const pool_parts = [".tiles", ".sandbar", ".mark", ".missing", ".left-over", ".notes:empty"]

fn boxes_of(at: Size) -> List<Rect> {
  pool_parts.filter_map(part => page.rect("#pool-{at} {part}"))
}

// This leaves room for the ring around a pool.
const clearance = 8.0

// Scrolls just far enough to show all of a pool. If there isn't room, its top is shown.
fn bring_into_view(at: Size) {
  boxes = boxes_of(at)
  top = boxes.map(box => box.y).min() else return
  bottom = boxes.map(box => box.y + box.height).max() else return
  cover = page.rect(if game.start_over.running { ".toasts" } else { "footer" }) else return
  hidden = max(bottom + clearance - cover.y, 0.0)
  distance = min(hidden, top - clearance - banner_height())
  if distance != 0.0 { window.scroll_by(0.0, distance) }
}

// In a short window, a bad link's message is pinned over the top of the map.
fn banner_height() -> F64 {
  match page.rect("header [role=alert]") {
    some(message) if message.y == 0.0 => message.height
    else => 0.0
  }
}
