// From Bathtub to Sea, a word puzzle in the shape of a river.
import icons { Icon }
import widgets/toasts
import ./chooser { Chooser }
import ./dock { Dock }
import ./game
import ./keys
import ./map { RiverMap }

var window_size = Window.size()

// This is about what the heading and the dock take, which is more where they have to wrap.
live bars_height = if @window_size.0 < 900 { 276 } else { 192 }

task follow_window {
  loop {
    await Window.wait_for(["resize"])
    @window_size = Window.size()
  }
}

view Page() {
  var is_choosing = false

  <div class="page" on.keydown={keys.press(event)}>
    <header>
      <h1>"From Bathtub " <span>"to Sea"</span></h1>
      <div class="heading">
        <h2>{game.trip.name()}</h2>
        if game.has_bad_address {
          <p role="alert">"That link doesn’t lead to a river, so here’s one from the atlas."</p>
        } else {
          <p>{game.trip.caption()}</p>
        }
      </div>
      <nav>
        <button on.click={@is_choosing = true}><Icon name={icons.map}/>"Rivers"</button>
      </nav>
    </header>
    <main>
      <RiverMap
        key={game.river_key}
        attempt={game.attempt}
        width={F64(@window_size.0)}
        height={F64(@window_size.1 - @bars_height)}
      />
    </main>
    <Dock/>
    if @is_choosing { <Chooser on.close={@is_choosing = false}/> }
    <toasts.ToastList/>
  </div>
}
