// The household trickles that feed the springs.
import ./attempt { Attempt }
import ./layout { Layout, Point }
import ./river { River }

// `spout` is how far above its spring the water comes out.
pub table Source | spout: F64 {
  bathtub        | 16.0
  gutter         | 54.0
  teapot         | 50.0
  tap            | 48.0
  snowman        | 60.0
  watering_can   | 46.0
}

// Returns the springs from the highest to the lowest. The first has the bathtub, so that its duck
// has the longest journey.
pub fn springs(river: River, plan: Layout) -> List<Int> {
  all = List.filled_by(river.pools.size, at => at).filter(at => river.pools[at].meeting is none)
  all.sorted_by(at => plan.spots[at].row)
}

// Every river has the bathtub and the gutter, and the other sources take turns.
fn source_for(river: River, rank: Int) -> Source {
  if rank < 2 { return Source.all[rank] }
  Source.all[2 + (rank + river.pools[river.mouth()].size()) % (Source.all.size - 2)]
}

// Each picture is drawn around the point where its water lands, on the top edge of its spring.
pub fn foot(plan: Layout, at: Size) -> Point {
  center = plan.spots[at].center
  Point { x: center.x, y: center.y - plan.tile_height * 0.65 }
}

pub view Sources(attempt: Attempt, plan: Layout) {
  for rank, at in springs(attempt.river, plan) key at {
    source = source_for(attempt.river, rank)
    <g
      class="source source-{source.name}"
      transform="translate({foot(plan, at).text()}) scale({plan.scale})"
    >
      if attempt.is_wet(at) {
        <path class="trickle" d="M0 {-source.spout} V4"/>
        <path class="sparkle" d="M0 {-source.spout} V2"/>
      }
      match source {
        :bathtub => <Bathtub/>
        :gutter => <Gutter/>
        :teapot => <Teapot/>
        :tap => <Tap/>
        :snowman => <Snowman/>
        :watering_can => <WateringCan/>
      }
    </g>
  }
}

view Bathtub() {
  <path class="pipe" d="M-43-60 V-88 a9 9 0 0 1 18 0 v3"/>
  <path class="steel" d="M-33-79 a8 7 0 0 1 16 0 Z"/>
  <path class="white" d="M-36-60 a8 8 0 0 1 13-6 a7 7 0 0 1 12 6 Z"/>
  <path class="white" d="M22-60 a7 7 0 0 1 7-8 a9 9 0 0 1 17 1 a5 5 0 0 1 2 7 Z"/>
  <circle class="bubble" cx="40" cy="-84" r="4"/>
  <circle class="bubble" cx="50" cy="-93" r="2.5"/>
  <path class="brass" d="M-37-28 q1 12-7 19 h10 q6-7 8-16 Z M37-28 q-1 12 7 19 h-10 q-6-7-8-16 Z"/>
  <rect class="steel" x="-5" y="-26" width="10" height="10" rx="2"/>
  <path class="white" d="M-52-56 H52 q-1 33-30 33 H-22 q-29 0-30-33 Z"/>
  <path class="shine" d="M-41-47 q3 13 15 16"/>
  <rect class="white" x="-57" y="-62" width="114" height="9" rx="4.5"/>
}

view Gutter() {
  <rect class="red" x="46" y="-98" width="9" height="22"/>
  <rect class="cream" x="16" y="-60" width="44" height="52"/>
  <path class="red" d="M10-62 L24-90 H52 L65-62 Z"/>
  <path class="blue" d="M22-8 v-22 a7 7 0 0 1 14 0 v22 Z"/>
  <path class="window" d="M42-46 h12 v13 h-12 Z M48-46 v13"/>
  <path class="steel" d="M-4-62 H65 v2 q0 4-4 4 H4 v3 h-8 Z"/>
  <path class="rain" d="M-40-72 l-3 9 M-28-70 l-4 14 M-16-72 l-3 9 M-44-56 l-2 6 M-22-54 l-2 6"/>
  <path class="steel" d="M-44-77 a8 8 0 0 1 3-15 a12 12 0 0 1 23-2 a9 9 0 0 1 5 17 Z"/>
}

view Teapot() {
  <path class="wood" d="M22-8 q4-4 4-18 h26 q0 14 4 18 Z"/>
  <g transform="rotate(-12 36 -44)">
    <path class="handle" d="M54-58 q15-3 12 10 q-2 9-12 10"/>
    <path class="blue" d="M20-35 Q7-38 6-49 L-2-59 q10-2 13 4 q2 5 8 4 Z"/>
    <circle class="brass" cx="37" cy="-76" r="3.5"/>
    <path class="white" d="M26-65 a11 9 0 0 1 22 0 Z"/>
    <path class="blue" d="M26-65 H48 a22 22 0 0 1 1 38 H25 a22 22 0 0 1 1-38 Z"/>
    <path class="dots" d="M26-51 h0 M37-54 h0 M48-51 h0 M31-41 h0 M43-41 h0"/>
  </g>
}

view Tap() {
  <rect class="wood" x="-50" y="-84" width="17" height="76" rx="2"/>
  <path class="brass" d="M-33-72 H-10 a16 16 0 0 1 16 16 v8 h-12 v-7 q0-5-5-5 H-33 Z"/>
  <rect class="brass" x="-19" y="-84" width="6" height="12"/>
  <rect class="brass" x="-23" y="-75" width="14" height="18" rx="4"/>
  <rect class="red" x="-29" y="-90" width="26" height="7" rx="3.5"/>
}

view Snowman() {
  <path class="white" d="M6-8 q2-5 10-6 a20 20 0 1 1 34 0 q10 1 12 6 Z"/>
  <path class="twig" d="M50-32 l12-12 m-5 5 l7 1"/>
  <circle class="white" cx="31" cy="-60" r="15"/>
  <path class="red" d="M18-49 q13 7 27-1 l1 6 l-3 1 l3 14 h-8 l-1-12 q-10 2-19-2 Z"/>
  <path class="carrot" d="M22-64 L0-61 L22-57 Z"/>
  <path class="coal" d="M18-74 l29 5 l1-4 l-6-1 l3-15 l-18-3 l-3 15 l-5-1 Z"/>
  <path class="buttons" d="M23-67 h0 M31-65 h0 M28-32 h0 M27-23 h0"/>
}

view WateringCan() {
  <path class="wood" d="M-58-8 v-15 h36 v15 Z"/>
  <g transform="rotate(16 -28 -23)">
    <path class="handle" d="M-56-58 a14 16 0 0 1 26 0"/>
    <path class="green" d="M-29-36 L-11-54 l3 4 L-28-26 Z"/>
    <path class="brass" d="M-14-55 l5-8 l10 11 l-10 4 Z"/>
    <path class="green" d="M-58-59 h29 l2 36 h-33 Z"/>
    <path class="shine" d="M-52-52 l-1 22"/>
  </g>
}
