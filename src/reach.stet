// The checkpoints that a run reached, in whichever form is smaller. Every run is saved, and
// thousands are read at once, so one that reached little mustn't take a bit for every checkpoint.
import bitset { BitSet }
import ./terms { Checkpoint }

pub type Reach = numbers(List<Checkpoint>) | bits(BitSet)

pub spec fn Reach.has(self, checkpoint: Int) -> Bool {
  match self {
    :numbers(numbers) => any number in numbers { number == checkpoint }
    :bits(bits) => bits.has(checkpoint)
  }
}

pub fn pack(checkpoints: BitSet) -> Reach {
  claim every checkpoint: Int { result.has(checkpoint) == checkpoints.has(checkpoint) }

  // Two numbers take as much memory as one word of bits.
  if checkpoints.count() < 2 * checkpoints.key().size {
    :numbers(checkpoints.list().map(number => Checkpoint(u32(number))))
  } else {
    :bits(checkpoints)
  }
}

pub fn Reach.unpack(self) -> BitSet {
  claim every checkpoint: Int { result.has(checkpoint) == @has(checkpoint) }

  match self {
    :numbers(numbers) => BitSet.of(numbers.map(number => Size(number)))
    :bits(bits) => bits
  }
}

pub fn Reach.bytes_used(self) -> Int {
  match self {
    :numbers(numbers) => 4 * numbers.size
    :bits(bits) => 8 * bits.key().size
  }
}

// Choosing the seeds asks these many times of each run, so they don't unpack.
pub fn Reach.count_outside(self, covered: BitSet) -> Int {
  match self {
    :numbers(numbers) => numbers.count(number => not covered.has(number))
    :bits(bits) => bits.count() - bits.count_shared(covered)
  }
}

pub fn Reach.list_outside(self, covered: BitSet) -> List<Size> {
  match self {
    :numbers(numbers) => numbers.filter(number => not covered.has(number)).map(it => Size(it))
    :bits(bits) => {
      var outside = copy bits
      outside.remove_all(covered)
      outside.list()
    }
  }
}

pub fn Reach.is_within(self, covered: BitSet) -> Bool {
  claim if result {
    every checkpoint: Int { covered.has(checkpoint) or not @has(checkpoint) }
  }

  match self {
    :numbers(numbers) => numbers.all(number => covered.has(number))
    :bits(bits) => covered.has_all(bits)
  }
}
