// Why a walk over a build's rows gives the counts that are claimed.
part of outlook

spec fn are_sightings_of(state: State, build: BuildId, rows: [SightingRow]) -> Bool {
  rows.all_distinct(row => Int(row.0.1))
    and (every row in rows { state.evidence.sightings.row((build, row.0.1)) == row.1 })
    and (every row in rows { not state.evidence.is_known(build, row.0.1) })
    and every checkpoint: Checkpoint {
      if state.evidence.sightings.row((build, checkpoint)) is not none
          and not state.evidence.is_known(build, checkpoint) {
        any row in rows { row.0.1 == checkpoint }
      }
    }
}

// Counting a build's rows comes to the same as going through its checkpoints, since each list has
// just the other's checkpoints, and none of them twice.
proof fn counts_match(state: State, build: BuildId, rows: [SightingRow], least: Int, most: Int) {
  require are_sightings_of(state, build, rows), least >= 1
  claim if state.has_true_sightings(build) {
    rows.count(row => least <= row.1.runs <= most) == reached_by(state, build, least, most)
  }

  if state.has_true_sightings(build) {
    chosen = rows.filter(row => least <= row.1.runs <= most)
    found = chosen.map(row => Int(row.0.1))
    wanted = range_list(0, state.listed(build).size)
      .filter(number => least <= runs_reaching(state, build, number) <= most)
    prove chosen.all_distinct(row => Int(row.0.1))
    prove every row in chosen { wanted.has(Int(row.0.1)) } by {
      number = Int(row.0.1)
      prove range_list(0, state.listed(build).size)[number] == number
    }

    pigeonhole(found, number => number, wanted)
    pigeonhole(wanted, number => number, found)
  }
}

proof fn known_counts_match(state: State, build: BuildId, known: [Size]) {
  require every k in 1..known.size { known[k - 1] < known[k] }
  require every number: Size { known.has(number) == state.evidence.is_known(build, number) }
  claim if state.has_true_carried_runs(build) { known.size == known_count(state, build) }

  if state.has_true_carried_runs(build) {
    numbers = range_list(0, state.listed(build).size)
    found = known.map(number => Int(number))
    wanted = numbers.filter(number => is_known(state, build, number))
    prove every number in known { wanted.has(Int(number)) } by {
      prove numbers[Int(number)] == number
    }

    pigeonhole(found, number => number, wanted)
    pigeonhole(wanted, number => number, found)
  }
}

spec fn are_tallies_of(state: State, build: BuildId, rows: [TallyRow]) -> Bool {
  rows.all_distinct(row => row.0)
    and (every row in rows {
      row.0.0 == build and identical(state.evidence.tallies.row(row.0), some(row.1))
    })
    and every settings: Digest {
      if state.evidence.tallies.row((build, settings)) is not none {
        any row in rows { row.0 == (build, settings) }
      }
    }
}

// The walk has the build's rows in some order, which doesn't matter to a sum.
proof fn totals_match(state: State, build: BuildId, rows: [TallyRow]) {
  require are_tallies_of(state, build, rows)
  claim rows.sum(row => row.1.runs) == tallies_of(state, build).sum(row => row.1.runs)
  claim rows.sum(row => row.1.cost) == tallies_of(state, build).sum(row => row.1.cost)

  saved = tallies_of(state, build)
  prove saved.all_distinct(row => row.0)
  same_rows(rows, saved)
}

proof fn same_rows(a: [TallyRow], b: [TallyRow]) {
  require a.all_distinct(row => row.0), b.all_distinct(row => row.0)
  require every row in a { b.has(row) }, every row in b { a.has(row) }
  claim is_permutation(a, b)
}

// A checkpoint that just one run reached is counted in `once`, and one that none did isn't counted.
proof fn new_ground_is_counted(state: State, build: BuildId) {
  claim if state.is_valid_build(build) and has_new_ground(state, build) {
    reached_by(state, build, 1, 1) > 0
      and reached_by(state, build, 1, evidence.common) + known_count(state, build)
        < state.listed(build).size
      and tallies_of(state, build).sum(row => row.1.runs) > 0
  }

  if state.is_valid_build(build) {
    numbers = range_list(0, state.listed(build).size)
    prove every id: RunId, lone: Checkpoint {
      if is_alone_in_reaching(state, build, id, lone) {
        reached_by(state, build, 1, 1) > 0 and tallies_of(state, build).sum(row => row.1.runs) > 0
      }
    } by {
      prove numbers[Int(lone)] == lone
    }

    prove every missed: Checkpoint {
      if is_unreached(state, build, missed) {
        reached_by(state, build, 1, evidence.common) + known_count(state, build) < numbers.size
      }
    } by {
      prove numbers[Int(missed)] == missed
    }
  }
}
