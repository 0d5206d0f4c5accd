// From Bathtub to Sea, a word puzzle in the shape of a river.
import ./dock { Dock }
import ./game
import ./keys
import ./map { RiverMap }

// Roughly how much of the window's height the bars above and below the map take.
const bars_height = 200

var window_size = Window.size()

task follow_window {
  loop {
    await Window.wait_for(["resize"])
    @window_size = Window.size()
  }
}

view Page() {
  <div class="page" on.keydown={keys.press(event)}>
    <header><h1>"From Bathtub to Sea"</h1></header>
    <main>
      <RiverMap
        attempt={game.attempt}
        width={F64(@window_size.0)}
        height={F64(@window_size.1 - bars_height)}
      />
    </main>
    <Dock/>
  </div>
}
