// The counts that estimates are made from. Only a run's first report belongs here.
import bitset { BitSet }
import server/store
import ./generator { Settings }
import ./refusal { Refusal }
import ./run { RunId }
import ./terms { BuildId, Checkpoint, Cost, Digest }

const max_settings = 100_000  // For one build.

// A checkpoint is rare until this many runs have reached it. Its count stops there, so that a run
// doesn't rewrite a row for each of the thousands of common checkpoints that it reaches.
pub const common = 6

type RunCount = Int where 1 <= it <= common

// How many fresh reports have reached a checkpoint, and which was the first.
pub data Sighting { runs: RunCount, first: RunId }

pub fn Sighting.is_rare(self) -> Bool { @runs < common }

// The runs that were made with one choice of settings.
pub data Tally { settings: Settings, runs: Size = 0, cost: i128 = 0 }

pub type Evidence {
  pub readonly sightings: store.Table<(BuildId, Checkpoint), Sighting> = store.Table(),
  pub readonly tallies: store.Table<(BuildId, Digest), Tally> = store.Table(),
  // What carried runs reached. Those checkpoints' sightings are kept up like any others, and left
  // out when they're read, so it doesn't matter which report comes first.
  known: store.Table<BuildId, BitSet> = store.Table(),
}

pub Evidence is store.Tables

pub fn Evidence.new() -> Evidence { Evidence {} }

pub spec fn Evidence.runs_reaching(self, build: BuildId, checkpoint: Checkpoint) -> Int {
  @sightings.row((build, checkpoint))?.runs else 0
}

pub spec fn Evidence.runs_with(self, build: BuildId, settings: Digest) -> Int {
  @tallies.row((build, settings))?.runs else 0
}

pub spec fn Evidence.cost_with(self, build: BuildId, settings: Digest) -> Int {
  @tallies.row((build, settings))?.cost else 0
}

pub spec fn Evidence.is_known(self, build: BuildId, checkpoint: Int) -> Bool {
  @known.row(build) is some(known) and known.has(checkpoint)
}

pub spec fn Evidence.agrees_with(self, other: Evidence, build: BuildId) -> Bool {
  (every checkpoint: Checkpoint {
    @sightings.row((build, checkpoint)) == other.sightings.row((build, checkpoint))
      and @is_known(build, checkpoint) == other.is_known(build, checkpoint)
  })
    and every settings: Digest {
      @tallies.row((build, settings)) == other.tallies.row((build, settings))
    }
}

pub spec fn Evidence.quota_allows(self, build: BuildId, settings: Digest) -> Bool {
  @tallies.row((build, settings)) is not none or @tallies.count_in(:under(build)) < max_settings
}

pub fn Evidence.count_run(edit self, build: BuildId, id: RunId, settings: Settings, cost: Cost) {
  key = (build, id.settings)
  if not @tallies.has(key) and @tallies.count_under(build) >= max_settings {
    fail Refusal.too_many_settings
  }

  var tally = @tallies.get(key) else Tally { settings }
  tally.runs += 1
  tally.cost += cost
  @tallies.put(key, tally)
}

pub fn Evidence.count_sightings(edit self, build: BuildId, id: RunId, reached: BitSet) {
  claim every key: (BuildId, Checkpoint) {
    key.0 == build or @sightings.row(key) == (old @sightings).row(key)
  }

  // A run counts once for each checkpoint that it reached, and not at all for any other.
  claim every checkpoint: Checkpoint {
    @runs_reaching(build, checkpoint)
      == min((old self).runs_reaching(build, checkpoint) + Int(reached.has(checkpoint)), common)
  }

  // The credit for a checkpoint stays with the first run that reached it.
  claim every checkpoint: Checkpoint {
    if @sightings.row((build, checkpoint)) is some(sighting) {
      sighting.first == ((old @sightings).row((build, checkpoint))?.first else id)
    }
  }

  numbers = reached.list()
  for done, number in numbers {
    invariant every checkpoint: Checkpoint {
      @runs_reaching(build, checkpoint) == min(
        (old self).runs_reaching(build, checkpoint) + Int(numbers[..done].has(checkpoint)),
        common,
      )
    }

    key = (build, Checkpoint(u32(number)))
    match @sightings.get(key) {
      none => @sightings.insert(key, Sighting { runs: 1, first: id })
      some(sighting) => if sighting.is_rare() {
        @sightings.put(key, Sighting { ..sighting, runs: sighting.runs + 1 })
      }
    }
  }
}

pub fn Evidence.known_checkpoints(self, build: BuildId) -> BitSet {
  claim every checkpoint: Int { result.has(checkpoint) == @is_known(build, checkpoint) }

  @known.get(build) else BitSet.new()
}

pub fn Evidence.add_known(edit self, build: BuildId, reached: BitSet) {
  claim every other: BuildId, checkpoint: Int {
    @is_known(other, checkpoint)
      == ((old self).is_known(other, checkpoint) or (other == build and reached.has(checkpoint)))
  }

  var known = @known_checkpoints(build)
  if known.has_all(reached) { return }
  known.add_all(reached)
  @known.put(build, known)
}

// The sightings of the checkpoints that aren't known, which are all that an estimate goes by.
pub fn Evidence.discoveries(self, build: BuildId) -> List<((BuildId, Checkpoint), Sighting)> {
  claim result.all_distinct(row => Int(row.0.1))
  claim every row in result {
    @sightings.row((build, row.0.1)) == row.1 and not @is_known(build, row.0.1)
  }

  claim every checkpoint: Checkpoint {
    if @sightings.row((build, checkpoint)) is not none and not @is_known(build, checkpoint) {
      any row in result { row.0.1 == checkpoint }
    }
  }

  known = @known_checkpoints(build)
  rows = @sightings.all().under(build).to_list()
  prove rows.all_distinct(row => Int(row.0.1))
  prove every row in rows { @sightings.row((build, row.0.1)) == row.1 }
  prove every checkpoint: Checkpoint {
    if @sightings.row((build, checkpoint)) is not none {
      any row in rows { row.0.1 == checkpoint }
    }
  }

  rows.filter(row => not known.has(row.0.1))
}

// Removes up to `limit` of a build's rows from each table, and returns how many sightings and
// tallies went.
pub fn Evidence.remove_some(edit self, build: BuildId, limit: Size) -> Int {
  claim every other: BuildId { other == build or @agrees_with(old self, other) }

  @known.remove(build)
  @sightings.remove_range(:under(build), limit).size
    + @tallies.remove_range(:under(build), limit).size
}
