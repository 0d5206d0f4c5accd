part of river

proof fn flows_into_one(river: River, at: Int) {
  claim (0 <= at < river.pools.size - 1) == river.pools.any(pool => pool.is_fed_by(at))
  claim every second, later in river.pools {
    every first in 0..second {
      not (later.is_fed_by(at) and river.pools[first].is_fed_by(at))
    }
  }

  prove every second, later in river.pools {
    every first in 0..second {
      not (later.is_fed_by(at) and river.pools[first].is_fed_by(at))
    }
  } by {
    count_join(river.pools[..second], river.pools[second..], pool => pool.is_fed_by(at))
  }
}
