// The dialog for picking a river: from the atlas, by the date, at random, or from one's own word.
import icons { Icon }
import locale
import widgets/dialog
import ./atlas
import ./dictionary
import ./game
import ./layout { Curve }
import ./letters
import ./making { Grade }
import ./river { River }
import ./trip { Trip }

pub view Chooser(on.close) {
  var today = locale.local_date(Clock.now())
  live finished = atlas.entries.count(entry => game.log.progress(entry.river).has_reached_sea)

  fn set_out(trip: Trip) {
    game.go(trip)
    on.close()
  }

  <dialog.Dialog class="chooser" aria-label="Rivers" on.close={on.close()}>
    <header>
      <h2>"The atlas"</h2>
      <p id="tally">"{@finished} of {atlas.entries.size} at the sea"</p>
      <button class="icon ghost" aria-label="Close" on.click={on.close()}>
        <Icon name={icons.x}/>
      </button>
    </header>
    <ol>
      for index in 0..atlas.entries.size {
        <li><Card trip={:charted(index)} on.choose={set_out(:charted(index))}/></li>
      }
    </ol>
    <div class="beyond">
      if @today is some(date) {
        <section>
          <h3>"Today’s river"</h3>
          <p>"A new one rises every day, and it’s the same for everyone."</p>
          <Card trip={:daily(date)} on.choose={set_out(:daily(date))}/>
        </section>
      }
      <section>
        <h3>"Uncharted rivers"</h3>
        <p>"Made on the spot, with three, four or five springs."</p>
        <div class="row">
          for grade in Grade.all {
            <button on.click={set_out(game.explore(grade))}>{grade.label}</button>
          }
        </div>
      </section>
      <section>
        <h3>"A river for a friend"</h3>
        <p>"Hide a word at its mouth, and share the link."</p>
        <OwnWord on.make={set_out(:uncharted(value))}/>
      </section>
    </div>
  </dialog.Dialog>
}

view Card(trip: Trip, on.choose) {
  live river = trip.river()
  live is_finished = game.log.progress(@river).has_reached_sea

  <button
    class="plain river"
    class.finished={@is_finished}
    aria-current={trip == game.trip}
    on.click={on.choose()}
  >
    <Outline river={@river}/>
    <span>{trip.name()}</span>
    if @is_finished { <span class="sr-only">"(finished)"</span> }
  </button>
}

// A sketch of a river's shape.
view Outline(river: River) {
  plan = layout.arrange(river, 560.0, 0.0)
  top = plan.horizon + 30.0

  <svg viewBox="-280 {top} 560 {plan.shore + 50.0 - top}" aria-hidden="true">
    for at, spot in plan.spots key at {
      // With no pools drawn, each stream has to run on to the middle of its junction.
      stream = plan.stream(river, at)
      end = river.below(at).map(below => plan.spots[below].center) else stream.end
      <path d={Curve { ..stream, end }.path()}/>
      if river.pools[at].meeting is none { <circle cx={spot.center.x} cy={spot.center.y} r="30"/> }
    }
  </svg>
}

view OwnWord(on.make: River) {
  var typed = ""
  var problem: Text? = none

  fn submit() {
    word = @typed.trim().lower_ascii()
    if making.make_from(word, Random.below(1_000_000)) is some(river) {
      on.make(river)
    } else {
      @problem = explain(word)
    }
  }

  <form on.submit={submit()}>
    <input
      aria-label="Your word"
      placeholder="Your word"
      autocomplete="off"
      value={edit @typed}
      on.input={@problem = none}
    />
    <button>"Split it"</button>
  </form>
  if @problem is some(text) { <p class="danger" role="alert">{text}</p> }
}

// Says why no river could be made from a word.
fn explain(word: Str) -> Text {
  if dictionary.is_word(word) and word.size >= making.shortest_mouth {
    return "No way was found to split {word.upper_ascii()}. Try another word."
  }

  if word != letters.typed(word)
      or not making.shortest_mouth <= word.size <= dictionary.longest_guess {
    return "Try one word of {making.shortest_mouth} to {dictionary.longest_guess} letters."
  }

  "{word.upper_ascii()} isn’t in the word list."
}
