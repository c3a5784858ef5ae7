// The runs to repeat daily, which reach everything seen on a build.
import bitset { BitSet }
import ./cover
import ./reach { Reach }
import ./run { Run, RunId }
import ./state { State }
import ./terms { BuildId, Cost }

// `only` is a checkpoint that no other run in the suite reaches.
pub data KeptRun { id: RunId, cost: Cost, varies: Bool, only: Size }

pub fn kept_runs(state: State, build: BuildId) -> List<KeptRun> {
  rows = state.shortlist.leaders.all().under(build).to_list()

  // Of runs that add equally, `choose` prefers the earlier, so the cheap ones go first.
  var ranked = rows.map(((_, leader)) => (leader.cost, leader.run)).sorted()
  ranked.dedup()

  var reached = List<Reach>(), varies = List<Bool>()
  for (_, id) in ranked {
    run = state.runs.get((build, id)) else panic("a leader is a recorded run")
    reached.push(run.reached)
    varies.push(run.varies)
  }

  kept = cover.choose(reached)

  // `choose` is proved to lose nothing that it's given, and this checks that it was given enough.
  var covered = BitSet.new()
  for run in kept { covered.add_all(reached[run.index].unpack()) }

  if not rows.all((((_, checkpoint), _)) => covered.has(checkpoint)) {
    panic("a checkpoint's leader reaches it")
  }

  kept.map(run => {
    (cost, id) = ranked[run.index]
    KeptRun { id, cost, varies: varies[run.index], only: run.only }
  })
}
