// How far the water and the duck have got on the screen. They follow the attempt after a delay, so
// that water is seen to run down one stream after another.
import ./attempt { Attempt }
import ./river { River }

// These speeds are in streams a second.
const filling_speed = 1.7
const draining_speed = 5.0
const duck_speed = 0.75

// The duck waits this far along the last stream that has water in it.
const duck_mooring = 0.52

pub type Flow {
  // The pools that the duck passes through, from the bathtub to the mouth.
  pub readonly route: List<Size>,
  // How much of the stream out of each pool is filled, from 0 to 1.
  pub readonly levels: List<F64>,
  // How many legs of its journey the duck has done. The first leg is its hop out of the bathtub,
  // then there's one for each stream on its route, and the last takes it out to sea.
  pub readonly duck: F64 = 0.0,
}

pub fn Flow.new(river: River, bathtub: Size) -> Flow {
  var route: List<Size> = [bathtub]
  while river.below(route[route.size - 1]) is some(next) { route.push(next) }
  Flow { route, levels: List.filled(river.pools.size, 0.0) }
}

// A junction fills once the water in both of its streams has arrived.
pub fn Flow.has_filled(self, attempt: Attempt, at: Size) -> Bool {
  if not attempt.is_wet(at) { return false }
  meeting = attempt.river.pools[at].meeting else return true
  @levels[meeting.left] == 1.0 and @levels[meeting.right] == 1.0
}

fn Flow.duck_goal(self) -> F64 {
  match @route.find_where(at => @levels[at] < 1.0) {
    some(0) => 0.0
    some(full_streams) => F64(full_streams) + duck_mooring
    none => F64(@route.size + 2)
  }
}

pub fn Flow.is_still(self, attempt: Attempt) -> Bool {
  for at, level in @levels {
    if level != (if attempt.is_wet(at) { 1.0 } else { 0.0 }) { return false }
  }

  @duck == @duck_goal()
}

pub fn Flow.advance(edit self, attempt: Attempt, seconds: F64) {
  for at in 0..@levels.size {
    speed = if @has_filled(attempt, at) { filling_speed } else { -draining_speed }
    @levels[at] = (@levels[at] + speed * seconds).clamp(0.0, 1.0)
  }

  @duck = @duck_goal().clamp(@duck - draining_speed * seconds, @duck + duck_speed * seconds)
}
