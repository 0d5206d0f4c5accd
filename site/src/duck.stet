// The rubber duck, which rides the water from the bathtub to the sea.
import ./flow { Flow }
import ./layout { Curve, Layout }
import ./river { River }
import ./sources

// Returns a curve for each leg of the duck's journey.
fn journey(river: River, plan: Layout, route: [Size]) -> List<Curve> {
  streams = route.map(at => plan.stream(river, at))
  bath = sources.foot(plan, route[0]).moved(5.0 * plan.scale, -64.0 * plan.scale)
  (spring, estuary) = (streams[0].start, streams[streams.size - 1].end)
  hop = Curve {
    start: bath,
    leaving: bath.moved(10.0, -50.0),
    arriving: bath.moved(20.0, -20.0),
    end: spring,
  }

  voyage = Curve {
    start: estuary,
    leaving: estuary.moved(10.0, 6.0),
    arriving: estuary.moved(70.0, 4.0),
    end: estuary.moved(96.0, -2.0),
  }

  [hop] + streams + [voyage]
}

pub view Duck(river: River, plan: Layout, flow: Flow) {
  legs = journey(river, plan, flow.route)
  leg = flow.duck.floor().to_int_clamped(0, legs.size - 1)
  place = legs[leg].at(flow.duck - F64(leg))
  facing = if leg > 0 and legs[leg].end.x < legs[leg].start.x - 20.0 { -1.0 } else { 1.0 }
  size = max(plan.scale, 0.8)

  <g id="duck" transform="translate({place.text()}) scale({facing * size} {size})">
    <g class="bobbing">
      <path class="beak" d="M12-16 l8 2 l-8 3.5 Z"/>
      <path
        class="body"
        d="M-15-10 q6 5 15 1 a8 8 0 1 1 11 0 q4 4 2 8 q-2 5-9 5 H-5 q-11 0-10-14 Z"
      />
      <path class="wing" d="M-7-4 q4 6 10 1"/>
      <circle class="eye" cx="8" cy="-16" r="1.4"/>
    </g>
  </g>
}
