// The plain choice, which repeatedly takes the run that adds the most.
import bitset { BitSet }
import ./reach { Reach }
import ./terms { Cost }

// `adds` is how many checkpoints a run would add, as last worked out, which can only fall as others
// are taken. `width` is how many it would have added at the start.
data Offer { index: Size, cost: Cost, width: Int, adds: Int }

// Of two that tie and cost the same, the wider is likelier to make an earlier one redundant.
fn is_better(a: Offer, b: Offer) -> Bool {
  (-a.adds, a.cost, -a.width, a.index) < (-b.adds, b.cost, -b.width, b.index)
}

// Takes from the runs at `indexes` until none adds anything to `covered`. Only the best offer is
// brought up to date, since if it hasn't fallen then no other can beat it.
pub fn order(
  indexes: [Size],
  costs: [Cost],
  take covered: BitSet,
  reach_of: fn(Size) -> Reach,
) -> List<Size> {
  first_offers = indexes.map(index => {
    width = reach_of(index).count_outside(covered)
    Offer { index, cost: costs[index], width, adds: width }
  })

  var taken = List<Size>(), offers = Heap.of(first_offers, is_better)
  while offers.pop(is_better) is some(offer) {
    adds = reach_of(offer.index).count_outside(covered)
    if adds == 0 { continue }
    if adds < offer.adds {
      offers.push(Offer { ..offer, adds }, is_better)
    } else {
      taken.push(offer.index)
      covered.add_all(reach_of(offer.index).unpack())
    }
  }

  taken
}
