// From Bathtub to Sea, a word puzzle in the shape of a river.
import browser
import icons { Icon }
import site
import widgets/toasts
import ./chooser { Chooser }
import ./dock { Dock }
import ./game
import ./help { Help }
import ./keys
import ./map { RiverMap }
import ./sizes

// The built page works from any folder of a site.
const config = site.Config { base: "./" }

// Nothing is saved but by these four, which go through the logbook's own methods.
claim never uses Storage.set except [game.enter, game.check, game.take_hint, game.start_over]

var window_size = Window.size()

task follow_window {
  loop {
    await Window.wait_for(["resize"])
    @window_size = Window.size()
  }
}

// A test's browser never refuses to copy, so this port lets a test refuse in its place.
port Copier {
  copy_text(text: Str) within forever -> copied | refused
}

type ClipboardCopier {}

ClipboardCopier is Copier {
  fn copy_text(self, text: Str) -> Copier.copy_text {
    if await Clipboard.write(text) { :copied } else { :refused }
  }
}

with Copier = ClipboardCopier {}

action share() {
  skip if running

  link = "{window.location.origin}{window.location.pathname}{game.trip.address()}"
  if await Copier.copy_text(link) is :copied {
    toasts.show("The link to this river is copied, without your words.", kind: :success)
  } else {
    toasts.show("This browser wouldn’t copy the link, which is {link}", duration: 0s)
  }
}

view Page() {
  var is_choosing = false
  var is_helping = false

  <div class="page" on.keydown={keys.press(event)}>
    <header>
      <h1>"From Bathtub " <span>"to Sea"</span></h1>
      <div class="heading">
        <h2>{game.trip.name()}</h2>
        if game.has_bad_address {
          <p role="alert">"That link doesn’t lead to a river, so here’s one from the atlas."</p>
        } else {
          <p>{game.trip.caption()}</p>
        }
      </div>
      <nav>
        <button on.click={@is_choosing = true}><Icon name={icons.map}/>"Rivers"</button>
        <button
          class="icon"
          aria-label="Share this river"
          title="Share this river"
          on.click={share()}
        >
          <Icon name={icons.link}/>
        </button>
        <button
          class="icon"
          aria-label="How to play"
          title="How to play"
          on.click={@is_helping = true}
        >
          <Icon name={icons.circle_question_mark}/>
        </button>
      </nav>
    </header>
    <main>
      <RiverMap
        key={game.river_key}
        attempt={game.attempt}
        width={F64(@window_size.0)}
        height={F64(sizes.map_height(@window_size))}
      />
    </main>
    <Dock/>
    if @is_choosing { <Chooser on.close={@is_choosing = false}/> }
    if @is_helping { <Help on.close={@is_helping = false}/> }
    <toasts.ToastList/>
  </div>
}
