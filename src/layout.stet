// What the positions in one checkpoint list stand for.
import bitset { BitSet }
import sha256
import ./refusal { Refusal }
import ./terms { Checkpoint, CheckpointName, Digest }

pub data Layout { checkpoints: List<Checkpoint> }

// A list's id is the hash of its lines, so a worker can work it out, and any edit gives another.
pub fn id_of(list: [CheckpointName]) -> Digest {
  var hash = sha256.Sha256.new()
  for name in list {
    hash.add(name)
    hash.add("\n")
  }

  hash.digest()
}

// Returns the checkpoints at a report's positions, which may come in any order and more than once.
pub fn Layout.checkpoints_at(self, positions: [Size]) -> BitSet {
  claim succeeds == every position in positions { position < @checkpoints.size }
  claim if succeeds {
    every checkpoint: Int {
      result.has(checkpoint) == any position in positions { @checkpoints[position] == checkpoint }
    }
  }

  var reached = BitSet.new()
  for position in positions {
    reached.add(@checkpoints.get(position) else fail Refusal.bad_position)
  }

  reached
}
