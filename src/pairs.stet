// Compares every two species that have a curve.
import ./activity { Activity }
import ./curves { Overlap }

// `first` and `second` are positions in the list of species.
pub data Pair { first: Size, second: Size, overlap: Overlap }

// The pairs with the most in common come first.
pub fn compare(species: [Activity]) -> List<Pair> {
  // No overlap is measured for a species with too few visits.
  claim every pair in result { is_measurable(pair, species) }

  var pairs = List<Pair>()
  for first in 0..species.size {
    first_curve = species[first].curve else continue
    for second in first + 1..species.size {
      second_curve = species[second].curve else continue
      pairs.push(Pair { first, second, overlap: curves.overlap(first_curve, second_curve) })
    }
  }

  pairs.sort_by(pair => -pair.overlap.coefficient())
  pairs
}

spec fn is_measurable(pair: Pair, species: [Activity]) -> Bool {
  pair.first < pair.second < species.size
    and species[pair.first].curve is not none
    and species[pair.second].curve is not none
}
