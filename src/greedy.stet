// The plain choice, which repeatedly takes the run that adds the most.
import bitset { BitSet }
import ./budget { Budget }
import ./reach { Reach }
import ./terms { Cost }

// `adds` is how many checkpoints a run would add, as last worked out, which can only fall as others
// are taken. `width` is how many it would have added at the start.
data Offer { index: Size, cost: Cost, width: Int, adds: Int }

// Of two that tie and cost the same, the wider is likelier to make an earlier one redundant.
fn is_better(a: Offer, b: Offer) -> Bool {
  (-a.adds, a.cost, -a.width, a.index) < (-b.adds, b.cost, -b.width, b.index)
}

// Takes from the runs at `indexes` until none adds anything to `covered`. Only the best offer is
// brought up to date, since if it hasn't fallen then no other can beat it.
pub fn order(
  indexes: [Size],
  costs: [Cost],
  take covered: BitSet,
  budget: Budget,
  reach_of: fn(Size) -> Reach,
) -> List<Size> {
  first_offers = indexes.map(index => {
    width = reach_of(index).count_outside(covered)
    Offer { index, cost: costs[index], width, adds: width }
  })

  var on_offer = first_offers.sum(offer => offer.adds), recounts = 0, ledger: Ledger? = none
  var taken = List<Size>(), offers = Heap.of(first_offers, is_better)
  loop {
    // The first few runs often cover most of what the others reach, and leave little for a ledger.
    needs_ledger = ledger is none and recounts > 2 * indexes.size
    if needs_ledger and budget.can_afford_ledger(on_offer * bytes_per_entry) {
      ledger = Ledger(offers.unordered(), costs.size, covered, reach_of)
    }

    offer = offers.pop(is_better) else return taken
    adds = match ledger {
      some(open) => open.adds[offer.index]
      none => reach_of(offer.index).count_outside(covered)
    }

    if adds < offer.adds {
      recounts += 1
      on_offer -= offer.adds - adds
      if adds > 0 { offers.push(Offer { ..offer, adds }, is_better) }
    } else if adds > 0 {
      taken.push(offer.index)
      on_offer -= adds
      for checkpoint in reach_of(offer.index).list_outside(covered) {
        covered.add(checkpoint)
        if edit ledger is some(open) { open.cover(checkpoint) }
      }
    }
  }
}

// Where runs overlap evenly, nearly all of them would be recounted for each one that's taken. A
// ledger keeps their counts up to date instead, by listing the runs that reach each checkpoint.
type Ledger { adds: List<Int>, reaching: List<List<u32>> = [] }

const bytes_per_entry = 8  // A list that grows can have twice the memory that it needs.

fn Ledger.new(offers: [Offer], runs: Size, covered: BitSet, reach_of: fn(Size) -> Reach) -> Ledger {
  var ledger = Ledger { adds: List.filled(runs, 0) }
  for index in offers.map(offer => offer.index).sorted() {
    checkpoints = reach_of(index).list_outside(covered)
    last = checkpoints.last() else continue
    ledger.reaching.grow_to(last + 1, [])
    ledger.adds[index] = checkpoints.size
    for checkpoint in checkpoints { ledger.reaching[checkpoint].push(u32(index)) }
  }

  ledger
}

fn Ledger.cover(edit self, checkpoint: Size) {
  for index in @reaching[checkpoint] { @adds[index] -= 1 }
}
