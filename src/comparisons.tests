import ./activity { Settings }
import ./helpers { daily, findings_of }
import ./samples { Piece, Sample }

// North works all June, and Hide only from 06:00 to 18:00 on its first date.
const cameras = helpers.all_june + "Hide,2026-06-01 06:00,2026-06-01 18:00\n"

fn hide_and_north(at_north: Str) -> Findings {
  at_hide = "Hide,Kudu,2026-06-01 06:00\nHide,Kudu,2026-06-01 17:59\n"
  settings = Settings { min_visits: 2 }
  findings_of(at_hide + at_north, cameras, settings: settings, parts: "Hide,Hide,,\nNorth,North,,")
}

test "only visits in the hours that both parts watched count toward --min-visits" {
  (time, count) = each(("05:59", 0), ("06:00", 1), ("17:59", 1), ("18:00", 0))
  findings =
    hide_and_north(daily("Kudu", "00:00", 30) + daily("Kudu", "12:00", 1) + daily("Kudu", time, 1))
  expect list(findings).size == count
}

test "a busy night that one part never watched doesn't lower the overlap" {
  by_day = daily("Kudu", "06:00", 1) + daily("Kudu", "17:59", 1)
  findings = hide_and_north(by_day + daily("Kudu", "00:00", 30))
  expect list(findings)[0].overlap(findings).coefficient() > 0.85
}

test "comparisons are in the whole survey's order of species, and then the parts' order" {
  findings = findings_of(
    daily("Kudu", "12:00", 30) + daily("Eland", "12:00", 20) + daily("Eland", "18:00", 9),
    settings: Settings { min_visits: 10 },
    parts: "C,,,2026-06-10\nB,,2026-06-11,2026-06-20\nA,,2026-06-21,",
  )
  expect findings.parts[0].species[0].name == "Eland"
  expect list(findings).map(one => "{one.name(findings)} {one.first} {one.second}")
    == ["Kudu 0 1", "Kudu 0 2", "Kudu 1 2", "Eland 0 1"]
}

// A plain model of README.md's rules for a comparison. Returns the overlap and the doubt, or none
// if there's no comparison.
fn plain_comparison(findings: Findings, name: Str, parts: [Size; 2]) -> (F64, Bool)? {
  slots = List
    .filled_by(288, slot => slot)
    .filter(slot => parts.all(part => findings.parts[part].watched.seconds[slot] > 0))
  var shares = List<List<F64>>(), is_doubtful = false
  for part in parts {
    one = findings.parts[part].species.filter(other => other.name == name)[0]
    if one.visits.count(visit => slots.has(visit / 300)) < findings.settings.min_visits {
      return none
    }

    rates = slots.map(slot => one.curve?.values[slot] else panic("it was watched"))
    total = rates.sum()
    shares.push(rates.map(rate => rate / total))
    is_doubtful = is_doubtful or one.is_doubtful
  }

  (List.filled_by(slots.size, at => min(shares[0][at], shares[1][at])).sum(), is_doubtful)
}

test "the comparisons, their overlaps and their doubts agree with a plain model" (
  sample: Sample,
  pieces: [Piece; 4],
) {
  findings = sample.findings(pieces)
  var expected = List<Comparison>()
  for species, whole in findings.whole.species {
    for (first, second) in [(0, 1), (0, 2), (1, 2)].filter(two => two.1 < findings.parts.size) {
      (overlap, is_doubtful) = plain_comparison(findings, whole.name, [first, second]) else continue
      one = Comparison { species, first, second }
      expect one.overlap(findings).coefficient().is_near(overlap, 1e-9)
      expect one.is_doubtful(findings) == is_doubtful
      expected.push(one)
    }
  }

  expect list(findings) == expected
}
