import random

test largest_group {
  []           => 0
  [0, 0, 0]    => 3
  [2]          => 0
  [2, 2]       => 2
  [0, 4, 4, 9] => 1
  [2, 9, 2, 4] => 2
}

test "a draft picks the same runs as the saved shortlist" (seed: u64) {
  var rng = random.new(seed), saved = Shortlist(), draft = Draft()
  checkpoints = List.filled_by(100, checkpoint => Size(checkpoint))
  for i in 0..40 {
    id = RunId { settings: [0; 32], seed: u64(i) }
    cost = Cost(rng.below(3))
    reached = BitSet.of(rng.sample(checkpoints, Size(rng.below(1 << rng.below(7)))))
    saved.offer(BuildId(0), id, cost, reached)
    draft.offer(id, cost, reached)
    expect draft.runs()
      == cheapest_first(saved.leaders.all().values(), saved.specialists.all().values())
  }
}
