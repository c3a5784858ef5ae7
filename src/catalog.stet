// Gives each of a build's checkpoints one number, by its name, whichever lists it appears in.
import server/store
import ./refusal { Refusal }
import ./terms { Checkpoint, CheckpointName, max_checkpoints }

// A checkpoint's number is its index in `names`.
pub type Catalog { pub readonly names: List<CheckpointName> = [] }

pub Catalog is store.Row

pub fn Catalog.new() -> Catalog { Catalog {} }

pub spec fn Catalog.has_no_name_twice(self) -> Bool {
  every i in 0..@names.size {
    every j in 0..i { @names[i] != @names[j] }
  }
}

// Adds the list's new names, and returns the checkpoint at each of its positions. If this fails,
// discard the catalog, since it may have some of them.
pub fn Catalog.add_list(edit self, list: [CheckpointName]) -> List<Checkpoint> {
  // Each position stands for the checkpoint that this list names there.
  claim if succeeds {
    result.size == list.size and every position in 0..list.size {
      result[position] < @names.size and @names[result[position]] == list[position]
    }
  }

  // Earlier reports keep their meaning, and two lists can't give one name two numbers. Only
  // the list's names are added.
  claim @names.size >= old @names.size
  claim every i in 0..old @names.size { @names[i] == (old @names)[i] }
  claim every i in old @names.size..@names.size { list.has(@names[i]) }
  claim if old @has_no_name_twice() { @has_no_name_twice() }
  claim if old @names.size + list.size <= max_checkpoints { succeeds }

  var numbers = Map<Text, Size>()
  for number, name in @names {
    invariant is_index_of(numbers, @names[..number])

    numbers[name] = number
  }

  var checkpoints = List<Checkpoint>()
  for position, name in list {
    invariant is_index_of(numbers, @names)
    invariant checkpoints.size == position and @names.size <= old @names.size + position

    number = numbers.get(name) else @names.size
    checkpoints.push(Checkpoint.of(number) else fail Refusal.too_many_checkpoints)
    if number == @names.size {
      numbers[name] = number
      @names.push(name)
    }
  }

  checkpoints
}

spec fn is_index_of(numbers: Map<Text, Size>, names: [CheckpointName]) -> Bool {
  (every name, number in numbers { number < names.size and names[number] == name })
    and every name in names { numbers.has(name) }
}
