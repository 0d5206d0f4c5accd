// One pool on the map: its tiles, the field that's hidden over them, and a junction's signs.
import ./attempt { Attempt }
import ./badge { Badge }
import ./game
import ./layout { Spot }
import ./letters { capitals }
import ./river { River }

pub view PoolTiles(attempt: Attempt, at: Size, spot: Spot) {
  live pool = attempt.river.pools[at]
  live word = attempt.words[at]
  live is_wet = attempt.is_wet(at)
  live is_unknown = attempt.is_full(at) and not attempt.holds_word(at)
  live mark = game.marks.get(at) else none

  // The caret can't be seen, so it's kept at the end, where the next tile is.
  fn select() {
    game.select(at)
    Window.place_caret("field-{at}", @word)
  }

  <div
    id="pool-{at}"
    class="pool"
    class.spring={@pool.meeting is none}
    class.fixed={@pool.is_fixed}
    class.selected={game.selected == at and not attempt.reaches_sea()}
    class.wet={@is_wet}
    class.unknown={@is_unknown}
    style.--x="{spot.center.x}px"
    style.--y="{spot.center.y}px"
    style.--room="{spot.room}px"
  >
    <div class="tiles" aria-hidden="true">
      for place in 0..@pool.size() {
        <span
          class="tile"
          style.--place="{place}"
          class.blank={place >= @word.size}
          class.next={place == @word.size}
        >
          {capitals(@word).get(place) else ""}
        </span>
      }
    </div>
    // The focus selects a pool, so Tab has to pass over the others on its way to the dock.
    <input
      id="field-{at}"
      tabindex={if game.selected == at { 0 } else { -1 }}
      aria-label={name(attempt.river, at)}
      aria-describedby="signs-{at}"
      aria-invalid={@is_unknown}
      readonly={@pool.is_fixed}
      autocomplete="off"
      autocapitalize="none"
      spellcheck="false"
      value={@word}
      on.input={game.enter(at, value)}
      on.focus={select()}
      on.click={select()}
    />
    <div id="signs-{at}">
      <span class="sr-only">{describe(attempt, at)}</span>
      if @mark is some(mark) {
        <p class="mark"><Badge mark={mark}/><span class="sr-only">"Marked: {mark.label}."</span></p>
      }
      if @pool.meeting is some(meeting) and not meeting.sandbar.is_empty() {
        <p class="sandbar">
          <span class="sr-only">"Sandbar: "</span>"−{meeting.sandbar.upper_ascii()}"
        </p>
      }
      if not @is_wet and attempt.balance_at(at) is some(balance) {
        <div class="notes">
          <Note kind="missing" label="missing" letters={balance.missing}/>
          <Note kind="left-over" label="left over" letters={balance.left_over}/>
        </div>
      }
    </div>
  </div>
}

view Note(kind: HtmlName, label: Str, letters: [u8]) {
  if not letters.is_empty() {
    <p class={kind}>"{label} " <b>{capitals(letters).join(" ")}</b></p>
  }
}

// Springs and junctions are each numbered from the left, as in "Spring 2".
fn name(river: River, at: Size) -> Text {
  is_spring = river.pools[at].meeting is none
  number = river.pools[..at + 1].count(pool => (pool.meeting is none) == is_spring)
  if is_spring { "Spring {number}" } else { "Junction {number}" }
}

// Tells a screen reader what the picture shows.
fn describe(attempt: Attempt, at: Size) -> Text {
  size = attempt.river.pools[at].size()
  state = if attempt.is_wet(at) { "flowing" } else { "dry" }
  outlet = attempt.river.below(at).map(below => name(attempt.river, below)) else "the sea"
  "{size} letters, {state}, leads to {outlet}."
}
