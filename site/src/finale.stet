// What comes out to celebrate when the water reaches the sea.
import ./layout { Layout }

const rainbow_colors: List<Literal> = [
  "#ef6f5e", "#f6a94a", "#f7dc5c", "#7cc576", "#5aa9e6", "#9a86d8",
]

// It stands on the near hills, which hide its ends, and stays below the page's heading.
pub view Rainbow(plan: Layout) {
  foot = plan.horizon + 16.0
  rise = min(foot - 6.0, 246.0)
  span = min(rise * 2.2, plan.width * 0.55)
  breadth = min(rise / 12.0, 9.0)

  <g class="rainbow" transform="translate(0 {foot})" stroke-width={breadth}>
    for band, color in rainbow_colors key band {
      (across, up) = (span - F64(band) * breadth, rise - F64(band) * breadth)
      <path d="M{-across} 0 A{across} {up} 0 0 1 {across} 0" pathLength="1" stroke={color}/>
    }
  </g>
}

// It's drawn before the deep water, which it rises out of.
pub view Whale(plan: Layout) {
  <g id="whale" transform="translate({max(plan.width * -0.3, -280.0)} {plan.shore + 38.0})">
    <g class="surfacing">
      <path class="spout" d="M16-42 q0-22-13-16 M16-42 q0-22 13-16 M16-42 v-24"/>
      <path
        class="body"
        d="M46 8 C50-26 34-38 14-38 C-14-38-20-10-34-12 q-6-2-5-12 q10-3 9-14 q-9 0-13 7 q-6-6-15-3 q2 10 11 11 C-52-6-44 4-36 8 Z"
      />
      <circle class="eye" cx="24" cy="-20" r="2.4"/>
      <path class="smile" d="M28-11 q8 5 17-1"/>
    </g>
  </g>
}
