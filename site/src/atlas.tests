import ./attempt { Attempt }
import ./dictionary

test "each river leaves something to do, with familiar words that aren't too long" {
  familiar = Set.of(dictionary.familiar_words())
  for Entry { river, .. } in entries {
    expect not Attempt(river).reaches_sea()
    expect river.pools.all(pool => familiar.has(pool.answer))
    expect river.pools.all(pool => pool.is_fixed or pool.size() <= dictionary.longest_guess)
  }
}

test "no name and no river comes twice" {
  expect Set.of(entries.map(it => copy it.name)).size == entries.size
  expect Set.of(entries.map(it => notation.write(it.river))).size == entries.size
}
