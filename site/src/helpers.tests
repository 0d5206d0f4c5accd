import ./notation
import ./river { River }

pub fn river_of(text: Str) -> River { notation.read(text) else panic("{text} isn't a river") }
