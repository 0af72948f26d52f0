// Compares every two species that have a curve.
import ./activity { Activity }
import ./curves { Overlap }

// `first` and `second` are positions in the list of species.
pub data Pair { first: Size, second: Size, overlap: Overlap, is_doubtful: Bool }

// The pairs with the most in common come first.
pub fn compare(species: [Activity]) -> List<Pair> {
  // No overlap is measured for a species with too few visits.
  claim every pair in result { is_measurable(pair.first, pair.second, species) }

  // Every two species that have a curve are compared, and only once.
  claim every first in 0..species.size {
    every second in 0..species.size {
      if is_measurable(first, second, species) { times_listed(first, second, result) == 1 }
    }
  }

  // A pair's overlap is that of its own two species, in their order.
  claim every pair in result { has_own_overlap(pair, species) }

  // A pair is doubtful exactly when one or both of its species are.
  claim every pair in result { has_own_doubt(pair, species) }

  var pairs = List<Pair>()
  for first in 0..species.size {
    first_curve = species[first].curve else continue
    for second in first + 1..species.size {
      invariant every a in 0..species.size {
        every b in 0..species.size {
          times_listed(a, b, pairs)
            == Int((a < first or (a == first and b < second)) and is_measurable(a, b, species))
        }
      }

      second_curve = species[second].curve else continue
      overlap = curves.overlap(first_curve, second_curve)
      is_doubtful = species[first].is_doubtful or species[second].is_doubtful
      pairs.push(Pair { first, second, overlap, is_doubtful })
    }
  }

  pairs.sort_by(pair => -pair.overlap.coefficient())
  pairs
}

spec fn is_measurable(first: Int, second: Int, species: [Activity]) -> Bool {
  0 <= first < second < species.size
    and species[first].curve is not none
    and species[second].curve is not none
}

spec fn times_listed(first: Int, second: Int, pairs: [Pair]) -> Int {
  pairs.count(pair => pair.first == first and pair.second == second)
}

spec fn has_own_overlap(pair: Pair, species: [Activity]) -> Bool {
  species.get(pair.first)?.curve is some(first)
    and species.get(pair.second)?.curve is some(second)
    and identical(pair.overlap, curves.overlap(first, second))
}

spec fn has_own_doubt(pair: Pair, species: [Activity]) -> Bool {
  pair.is_doubtful == any index, one in species {
    one.is_doubtful and (index == pair.first or index == pair.second)
  }
}
