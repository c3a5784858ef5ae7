test largest_group {
  []           => 0
  [0, 0, 0]    => 3
  [2]          => 0
  [2, 2]       => 2
  [0, 4, 4, 9] => 1
  [2, 9, 2, 4] => 2
}
