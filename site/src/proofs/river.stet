part of river

pub proof fn flows_into_one(river: River, at: Int) {
  claim (0 <= at < river.pools.size - 1) == river.pools.any(pool => pool.is_fed_by(at))
  claim every second, later in river.pools {
    every first in 0..second {
      not (later.is_fed_by(at) and river.pools[first].is_fed_by(at))
    }
  }

  prove every second, later in river.pools {
    every first in 0..second {
      not (later.is_fed_by(at) and river.pools[first].is_fed_by(at))
    }
  } by {
    count_join(river.pools[..second], river.pools[second..], pool => pool.is_fed_by(at))
  }
}

// All that drains into either of a junction's streams drains into it, and nothing into both.
pub proof fn streams_are_apart(river: River, junction: Int, meeting: Meeting) {
  require 0 <= junction < river.pools.size and river.pools[junction].meeting == meeting
  claim every at in 0..river.pools.size {
    (by_left, by_right) =
      (drains_into(river, at, meeting.left), drains_into(river, at, meeting.right))
    not (by_left and by_right)
      and drains_into(river, at, junction) == (at == junction or by_left or by_right)
  } by {
    takes_one_stream(river, junction, meeting, at)
  }
}

proof fn takes_one_stream(river: River, junction: Int, meeting: Meeting, at: Int) {
  require 0 <= junction < river.pools.size and river.pools[junction].meeting == meeting
  require 0 <= at < river.pools.size
  claim not (drains_into(river, at, meeting.left) and drains_into(river, at, meeting.right))
  claim drains_into(river, at, junction)
    == (at == junction
      or drains_into(river, at, meeting.left)
      or drains_into(river, at, meeting.right))
  decreases river.pools.size - at

  flows_into_one(river, at)
  if river.pools.find_where(pool => pool.is_fed_by(at)) is some(next) {
    takes_one_stream(river, junction, meeting, next)
  }
}

pub proof fn all_drain_into_the_mouth(river: River) {
  claim every at in 0..river.pools.size { drains_into(river, at, river.pools.size - 1) } by {
    drains_into_the_mouth(river, at)
  }
}

proof fn drains_into_the_mouth(river: River, at: Int) {
  require 0 <= at < river.pools.size
  claim drains_into(river, at, river.pools.size - 1)
  decreases river.pools.size - at

  flows_into_one(river, at)
  if river.pools.find_where(pool => pool.is_fed_by(at)) is some(next) {
    drains_into_the_mouth(river, next)
  }
}

pub proof fn only_a_junction_is_fed(river: River, target: Int) {
  require 0 <= target < river.pools.size
  claim if river.pools[target].meeting is none {
    every at in 0..river.pools.size { at == target or not drains_into(river, at, target) }
  }
}

pub proof fn answers_are_a_solution(river: River) {
  claim is_solution(river, river.pools.map(pool => pool.answer))
}
