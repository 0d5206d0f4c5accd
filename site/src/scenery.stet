// The landscape that the river runs through. None of it is part of the puzzle.
import ./layout { Layout, Point, source_height, source_width }
import ./river { River }
import ./scatter { Ornament }
import ./sources

// Fills everything below a wavy line at height `y`, reaching well past both sides of the window.
fn wavy_ground(plan: Layout, y: F64, length: F64, swell: F64, shift: F64 = 0.0) -> Text {
  waves = (plan.width / 2.0 / length).ceil().to_int_clamped(0, 100) + 2
  left = shift - F64(waves) * length
  first = "M {left} {y} q {length / 4.0} {-swell} {length / 2.0} 0"
  "{first}{" t {length / 2.0} 0".repeat(waves * 4)} V {plan.height + 1.0} H {left} Z"
}

// How far the sun's glow spreads from its middle.
const sun_reach = 35.0

// The sun is on the right, unless the house would stand in front of it there.
fn sun_at(river: River, plan: Layout) -> Point {
  usual = Point { x: plan.width * 0.39, y: max(plan.horizon - 58.0, 30.0) }
  house = sources.foot(plan, sources.springs(river, plan)[1])
  is_behind_house = (usual.x - house.x).abs() < source_width / 2.0 * plan.scale + sun_reach
    and usual.y + sun_reach > house.y - source_height * plan.scale
  if is_behind_house { Point { ..usual, x: -usual.x } } else { usual }
}

// The children stand between the far hills and the near ones.
pub view Land(river: River, plan: Layout, children: view()) {
  live ornaments = scatter.ornaments(river, plan)
  live depth = plan.shore - plan.horizon
  live sun = sun_at(river, plan)

  // The clouds change sides along with the sun.
  <circle class="sun" cx={@sun.x} cy={@sun.y} r="26"/>
  <Cloud x={@sun.x * -0.97} y={max(plan.horizon - 70.0, 30.0)} size={1.1}/>
  <Cloud x={@sun.x * 0.8} y={max(plan.horizon - 56.0, 40.0)} size={0.8}/>
  <path class="far-hills" d={wavy_ground(plan, plan.horizon - 16.0, 560.0, 50.0, shift: 170.0)}/>
  children()
  <path class="hills" d={wavy_ground(plan, plan.horizon, 820.0, 26.0, shift: -205.0)}/>
  <path
    class="meadow"
    d={wavy_ground(plan, plan.horizon + @depth * 0.34, 1100.0, 44.0, shift: 330.0)}
  />
  <path
    class="lowland"
    d={wavy_ground(plan, plan.horizon + @depth * 0.66, 940.0, 36.0, shift: -90.0)}
  />
  for place, ornament in @ornaments key place { <Drawn ornament={ornament}/> }
}

view Cloud(x: F64, y: F64, size: F64) {
  <g transform="translate({x} {y}) scale({size})">
    <path
      class="cloud"
      d="M-44 12 a13 13 0 0 1 4-25 a20 20 0 0 1 37-6 a16 16 0 0 1 27 7 a12 12 0 0 1 4 24 Z"
    />
  </g>
}

view Drawn(ornament: Ornament) {
  <g transform="translate({ornament.middle.text()})">
    match ornament.kind {
      :oak => {
        <ellipse class="shade" cy="25" rx="19" ry="4"/>
        <path class="trunk" d="M-3 25 V4 h6 V25 Z"/>
        <path class="leaves" d="M-13 12 a12 12 0 0 1-4-22 a17 17 0 0 1 34 0 a12 12 0 0 1-4 22 Z"/>
        <circle class="glint" cx="-5" cy="-13" r="8"/>
      }
      :fir => {
        <ellipse class="shade" cy="25" rx="15" ry="3.5"/>
        <path class="trunk" d="M-2.5 25 V14 h5 V25 Z"/>
        <path class="needles" d="M0-27 L11-8 H6 L15 5 H9 L18 18 H-18 L-9 5 H-15 L-6-8 H-11 Z"/>
      }
      :sheep => {
        <ellipse class="shade" cy="12" rx="13" ry="2.5"/>
        <path class="legs" d="M-6 4 v8 M6 4 v8"/>
        <path
          class="wool"
          d="M-9 6 a6 6 0 0 1-1-11 a6 6 0 0 1 10-2 a6 6 0 0 1 10 2 a6 6 0 0 1-1 11 Z"
        />
        <ellipse class="face" cx="13" cy="1" rx="3.6" ry="5" transform="rotate(-24 13 1)"/>
      }
      :flowers => {
        <path class="grass" d="M-6 7 v-7 M1 6 v-11 M7 8 v-6"/>
        <circle class="daisy" cx="-6" cy="-1" r="2.6"/>
        <circle class="poppy" cx="1" cy="-6" r="2.8"/>
        <circle class="daisy" cx="7" cy="1" r="2.2"/>
      }
      :tuft => <path class="grass" d="M-3 4 l-3-7 M0 4 v-10 M3 4 l3-7"/>
    }
  </g>
}

pub view Beach(plan: Layout) {
  <path class="beach" d={wavy_ground(plan, plan.shore - 30.0, 430.0, 14.0, shift: 60.0)}/>
  <g transform="translate({plan.width * 0.5 - min(plan.width * 0.09, 170.0)} {plan.shore - 8.0})">
    <path class="rock" d="M-30 8 q2-18 16-19 h28 q14 2 17 19 Z"/>
    <path class="tower" d="M-12-10 L-8-62 H8 L12-10 Z"/>
    <path class="stripe" d="M-11.2-20 l.8-11 h20.8 l.8 11 Z M-9.5-42 l.8-11 h17.4 l.8 11 Z"/>
    <path class="lamp" d="M-6-62 v-11 h12 v11 Z"/>
    <path class="stripe" d="M-10-73 L0-83 L10-73 Z M-11-63 h22 v3 h-22 Z"/>
  </g>
}

// The children float between the shallows and the deep water.
pub view Sea(plan: Layout, children: view()) {
  <path class="surf" d={wavy_ground(plan, plan.shore - 3.0, 120.0, 7.0, shift: 30.0)}/>
  <path class="shallows" d={wavy_ground(plan, plan.shore + 3.0, 120.0, 7.0, shift: 34.0)}/>
  children()
  <path class="deep" d={wavy_ground(plan, plan.shore + 36.0, 120.0, 9.0)}/>
}
