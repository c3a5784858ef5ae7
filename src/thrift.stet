// Makes a list of runs cheaper, and never longer. A run that was taken for adding the most may add
// little once the rest have been taken, and then a quicker one can often stand in for it.
import bitset { BitSet }
import ./reach { Reach }
import ./terms { Cost }

// Each round goes through all of the runs, and one swap can make way for another in the next. Lists
// settle in a few rounds, unless the runs form a long chain.
const max_rounds = 20

// `proposed` reaches all that the runs at `indexes` do, apart from `ignored`, and so does the
// result. If there's nothing to swap, it comes back as it is. Its redundant runs are then left for
// `cover` to drop, since they bear on which checkpoint is each kept run's `only`.
pub fn cheapen(
  proposed: [Size],
  indexes: [Size],
  costs: [Cost],
  ignored: BitSet,
  reach_of: fn(Size) -> Reach,
) -> List<Size> {
  var kept = copy proposed, overlap = Overlap { ignored, shared: ignored }
  for index in kept { overlap.add(reach_of(index)) }

  for round in 0..max_rounds {
    leave_out_redundant(edit kept, edit overlap, reach_of)
    stand_ins = cheapest_stand_ins(kept, indexes, costs, overlap, reach_of)
    if stand_ins == kept {
      return if round == 0 { proposed } else { kept }
    }

    swap_in(stand_ins, edit kept, edit overlap, reach_of)
  }

  kept
}

// Goes from the last run to the first, as `cover` does.
fn leave_out_redundant(edit kept: List<Size>, edit overlap: Overlap, reach_of: fn(Size) -> Reach) {
  for place in reverse 0..kept.size {
    run = reach_of(kept[place])
    if not run.is_within(overlap.shared) { continue }
    overlap.remove(run)
    _ = kept.remove(place)
  }
}

fn swap_in(
  stand_ins: [Size],
  edit kept: List<Size>,
  edit overlap: Overlap,
  reach_of: fn(Size) -> Reach,
) {
  for place, index in stand_ins {
    if index == kept[place] { continue }

    // An earlier swap may have left more to this run.
    (slow, quick) = (reach_of(kept[place]), reach_of(index))
    reached = quick.unpack()
    if not slow.list_outside(overlap.shared).all(it => reached.has(it)) { continue }
    overlap.add(quick)
    overlap.remove(slow)
    kept[place] = index
  }
}

// For each kept run, the cheapest that reaches all that it alone does, which may be itself.
fn cheapest_stand_ins(
  kept: [Size],
  indexes: [Size],
  costs: [Cost],
  overlap: Overlap,
  reach_of: fn(Size) -> Reach,
) -> List<Size> {
  var owners = List<Size>.filled(overlap.counts.size, 0), owned = List<Size>()
  for place, index in kept {
    own = reach_of(index).list_outside(overlap.shared)
    for checkpoint in own { owners[checkpoint] = place }

    owned.push(own.size)
  }

  var cheapest = copy kept, hits = List.filled(kept.size, 0)
  for index in indexes {
    places = reach_of(index).list_outside(overlap.shared).map(checkpoint => owners[checkpoint])
    for place in places {
      hits[place] += 1
      if hits[place] == owned[place] and costs[index] < costs[cheapest[place]] {
        cheapest[place] = index
      }
    }

    for place in places { hits[place] = 0 }
  }

  cheapest
}

// How many kept runs reach each checkpoint. `shared` is those that no one run is needed for, since
// they're ignored or several reach them.
type Overlap { ignored: BitSet, shared: BitSet, counts: List<Int> = [] }

fn Overlap.add(edit self, run: Reach) {
  checkpoints = run.list_outside(@ignored)
  last = checkpoints.last() else return
  @counts.grow_to(last + 1, 0)
  for checkpoint in checkpoints {
    @counts[checkpoint] += 1
    if @counts[checkpoint] == 2 { @shared.add(checkpoint) }
  }
}

fn Overlap.remove(edit self, run: Reach) {
  for checkpoint in run.list_outside(@ignored) {
    @counts[checkpoint] -= 1
    if @counts[checkpoint] == 1 { @shared.remove(checkpoint) }
  }
}
