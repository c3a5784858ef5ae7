// What the positions in one checkpoint list stand for.
import bitset { BitSet }
import sha256
import ./refusal { Refusal }
import ./terms { Checkpoint, CheckpointName, Digest }

pub data Layout { checkpoints: List<Checkpoint> }

// Whether each position's checkpoint is among a catalog's `names`.
pub spec fn Layout.fits(self, names: [CheckpointName]) -> Bool {
  every checkpoint in @checkpoints { checkpoint < names.size }
}

// The name at each position, if the catalog has them all.
pub spec fn Layout.names_in(self, names: [CheckpointName]) -> [CheckpointName]? {
  if @fits(names) { @checkpoints.map(checkpoint => names[checkpoint]) } else { none }
}

spec fn lines_of(list: [CheckpointName]) -> [u8] { list.flat_map(name => name.bytes + ['\n']) }

pub spec fn is_id_of(id: Digest, list: [CheckpointName]) -> Bool {
  id[..] == sha256.sha256_of(lines_of(list))
}

// A list's id is the hash of its lines, so a worker can work it out, and any edit gives another.
pub fn id_of(list: [CheckpointName]) -> Digest {
  claim is_id_of(result, list)

  var hash = sha256.Sha256.new()
  for done, name in list {
    invariant hash.has_input(lines_of(list[..done]))
    invariant lines_of(list[..done]).size <= done * (terms.max_name_size + 1)

    hash.add(name)
    hash.add("\n")
  }

  hash.digest()
}

// Returns the checkpoints at a report's positions, which may come in any order and more than once.
pub fn Layout.checkpoints_at(self, positions: [Size]) -> BitSet {
  claim succeeds == every position in positions { position < @checkpoints.size }
  claim if succeeds {
    every checkpoint: Int {
      result.has(checkpoint) == any position in positions { @checkpoints[position] == checkpoint }
    }
  }

  var reached = BitSet.new()
  for position in positions {
    reached.add(@checkpoints.get(position) else fail Refusal.bad_position)
  }

  reached
}
