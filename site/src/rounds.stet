// Going round a river's pools, or the atlas's rivers, from a starting place.

// Returns each place below `count` once, from `start` to the last and then on from the first.
pub fn round_from(start: Size, count: Size) -> List<Size> {
  claim result.size == count and every place in result { place < count }

  List.filled_by(count, step => (start + step) % count)
}
