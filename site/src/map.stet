// The map: streams drawn in SVG, with the pools' tiles laid over them in HTML.
import ./attempt { Attempt }
import ./duck { Duck }
import ./finale { Rainbow, Whale }
import ./flow { Flow }
import ./layout { Layout }
import ./pool { PoolTiles }
import ./scenery { Beach, Land, Sea }
import ./scrolling { KeepSelectionInView }
import ./sizes
import ./sources { Sources }

// Give this a key for each river, so that its water and its scrolling start afresh.
pub view RiverMap(attempt: Attempt, width: F64, height: F64) {
  live river = attempt.river
  live plan = layout.arrange(@river, width, height)
  var flow = Flow(@river, sources.springs(@river, @plan)[0])
  live has_arrived = @flow.levels[@river.mouth()] == 1.0
  live is_all_in_view = width >= F64(sizes.roomy_width) and @plan.height <= height

  task run_water {
    run while not @flow.is_still(attempt)

    // A minute in each frame puts everything in its place at once.
    is_instant = Window.matches_media("(prefers-reduced-motion: reduce)")
    var last_frame = await Window.next_frame()
    loop {
      now = await Window.next_frame()
      @flow.advance(attempt, if is_instant { 60.0 } else { min(now - last_frame, 100.0) / 1000.0 })
      last_frame = now
    }
  }

  <div
    class="map"
    style.height="{@plan.height}px"
    style.--tile-width="{@plan.tile_width}px"
    style.--tile-height="{@plan.tile_height}px"
  >
    <svg aria-hidden="true">
      <svg x="50%">
        <Land river={@river} plan={@plan}>
          if @has_arrived { <Rainbow plan={@plan}/> }
        </Land>
        <Riverbed attempt={attempt} plan={@plan} part="bank" margin={7.0}/>
        <Beach plan={@plan}/>
        <Riverbed attempt={attempt} plan={@plan} part="bed" margin={0.0}/>
        <Sea plan={@plan}>
          if @has_arrived { <Whale plan={@plan}/> }
        </Sea>
        <Water attempt={attempt} plan={@plan} flow={@flow}/>
        <Sources attempt={attempt} plan={@plan}/>
        <Duck river={@river} plan={@plan} flow={@flow}/>
      </svg>
    </svg>
    for at, spot in @plan.spots key at { <PoolTiles attempt={attempt} at={at} spot={spot}/> }
  </div>
  <KeepSelectionInView is_all_in_view={@is_all_in_view}/>
}

// The bank is the same shape as the bed, drawn first and a little larger.
view Riverbed(attempt: Attempt, plan: Layout, part: HtmlName, margin: F64) {
  <g class={part}>
    for at in 0..plan.spots.size {
      <path
        d={plan.stream(attempt.river, at).path()}
        stroke-width={breadth(attempt, plan, at) + margin + 5.0}
      />
      <Pond plan={plan} at={at} margin={margin / 2.0 + 2.5}/>
    }
  </g>
}

view Water(attempt: Attempt, plan: Layout, flow: Flow) {
  <g class="water">
    for at, level in flow.levels key at {
      if level > 0.0 {
        course = plan.stream(attempt.river, at).path()
        <path
          id="stream-{at}"
          d={course}
          pathLength="1"
          stroke-dasharray="{level} 2"
          stroke-width={breadth(attempt, plan, at)}
        />
        if level == 1.0 { <path class="ripples" d={course}/> }
      }
    }
  </g>
  for at in 0..plan.spots.size {
    <g class="pond" class.filled={flow.has_filled(attempt, at)}>
      <Pond plan={plan} at={at} margin={0.0}/>
    </g>
  }
}

// A stream is as broad as the word that it carries is long.
fn breadth(attempt: Attempt, plan: Layout, at: Size) -> F64 {
  (2.0 + F64(attempt.river.pools[at].size()) * 2.4) * (0.45 + plan.tile_width / 70.0)
}

view Pond(plan: Layout, at: Size, margin: F64) {
  spot = plan.spots[at]
  width = spot.width + plan.tile_width * 0.4 + margin * 2.0
  height = plan.tile_height * 1.3 + margin * 2.0

  <rect
    x={spot.center.x - width / 2.0}
    y={spot.center.y - height / 2.0}
    width={width}
    height={height}
    rx={plan.tile_width * 0.42 + margin}
  />
}
