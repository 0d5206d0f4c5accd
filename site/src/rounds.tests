test round_from {
  0, 3 => [0, 1, 2]
  2, 3 => [2, 0, 1]
  3, 3 => [0, 1, 2]
  1, 0 => []
}
