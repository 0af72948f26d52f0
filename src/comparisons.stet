// Compares each species with itself, between every two parts of the survey.
import ./activity { Activity, Findings }
import ./curves { Curve, Overlap }
import ./effort { Effort, slot_count, slot_length }

// `species` is a position in the whole survey's list, and the others are positions among the parts.
// A hundred parts can make 100,000 of these, so their curves are only worked out when they're used.
pub data Comparison { species: Size, first: Size, second: Size }

// They're in the whole survey's order of species, and then the parts' order.
pub fn list(findings: Findings) -> List<Comparison> {
  // A species is compared between two parts exactly when it has enough visits in each of them, in
  // the hours that both watched.
  claim every one: Comparison { result.has(one) == one.is_due(findings) }

  // None is there twice, or out of order.
  claim are_in_order(result)

  var found = List<Comparison>()
  for species in 0..findings.whole.species.size {
    for first in 0..findings.parts.size {
      for second in first + 1..findings.parts.size {
        invariant are_listed_until(found, species, first, second, findings)

        one = Comparison { species, first, second }
        if one.has_enough_visits(findings) { found.push(one) }
      }
    }
  }

  found
}

pub fn Comparison.name(self, findings: Findings) -> Str { findings.whole.species[@species].name }

// The species' clock in one of the parts, each of which has its own order.
fn Comparison.clock_in(self, part: Size, findings: Findings) -> read Activity {
  claim result.name == @name(findings)
  claim any one in findings.parts[part].species { identical(one, result) }

  findings.parts[part].species.first_where(one => one.name == @name(findings))
    else panic("every species has a clock in every part")
}

// The hours that count.
pub fn Comparison.watched(self, findings: Findings) -> Effort {
  claim every slot in 0..slot_count { (result.seconds[slot] > 0) == @counts(slot, findings) }

  effort.in_common(findings.parts[@first].watched, findings.parts[@second].watched)
}

fn Comparison.has_enough_visits(self, findings: Findings) -> Bool {
  claim result == (@has_enough_in(@first, findings) and @has_enough_in(@second, findings))

  watched = @watched(findings)
  [@first, @second].all(part => {
    visits = @clock_in(part, findings).visits
    visits.count(visit => watched.is_watched(effort.slot_of(visit))) >= findings.settings.min_visits
  })
}

fn Comparison.curve_in(self, part: Size, findings: Findings) -> Curve {
  curve = @clock_in(part, findings).curve else panic("it has enough visits")
  curve.cut_to(@watched(findings))
}

pub fn Comparison.overlap(self, findings: Findings) -> Overlap {
  // Both curves, and what they have in common, cover exactly the hours that both parts watched.
  claim every slot in 0..slot_count {
    (result.first.values[slot] is not none) == @counts(slot, findings)
      and (result.second.values[slot] is not none) == @counts(slot, findings)
      and (result.common.values[slot] is not none) == @counts(slot, findings)
  }

  // Each is the species' own curve in its part, which is cut to those hours before it's scaled.
  claim @clock_in(@first, findings).curve is some(first)
    and @clock_in(@second, findings).curve is some(second)
    and identical(
      result,
      curves.overlap(first.cut_to(@watched(findings)), second.cut_to(@watched(findings))),
    )

  curves.overlap(@curve_in(@first, findings), @curve_in(@second, findings))
}

pub fn Comparison.is_doubtful(self, findings: Findings) -> Bool {
  claim result == any part in [@first, @second] { @clock_in(part, findings).is_doubtful }

  @clock_in(@first, findings).is_doubtful or @clock_in(@second, findings).is_doubtful
}

spec fn Comparison.counts(self, slot: Int, findings: Findings) -> Bool {
  was_watched(slot, @first, findings) and was_watched(slot, @second, findings)
}

spec fn was_watched(slot: Int, part: Int, findings: Findings) -> Bool {
  findings.parts.get(part) is some(clocks) and (clocks.watched.seconds.get(slot) else 0) > 0
}

spec fn Comparison.has_enough_in(self, part: Int, findings: Findings) -> Bool {
  findings.whole.species.get(@species) is some(whole)
    and findings.parts.get(part) is some(clocks)
    and clocks.species.first_where(one => one.name == whole.name) is some(own)
    and own.visits.count(visit => @counts(visit / slot_length, findings))
      >= findings.settings.min_visits
}

spec fn Comparison.is_due(self, findings: Findings) -> Bool {
  @first < @second and @has_enough_in(@first, findings) and @has_enough_in(@second, findings)
}

spec fn Comparison.is_before(self, species: Int, first: Int, second: Int) -> Bool {
  @species < species
    or (@species == species and (@first < first or (@first == first and @second < second)))
}

spec fn are_in_order(found: [Comparison]) -> Bool {
  every j in 0..found.size {
    every i in 0..j {
      found[i].is_before(found[j].species, found[j].first, found[j].second)
    }
  }
}

spec fn are_listed_until(
  found: [Comparison],
  species: Int,
  first: Int,
  second: Int,
  findings: Findings,
) -> Bool {
  are_in_order(found) and every one: Comparison {
    found.has(one) == (one.is_due(findings) and one.is_before(species, first, second))
  }
}
