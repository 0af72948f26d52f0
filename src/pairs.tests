import ./helpers { daily, findings_of }

test "every two species with curves are compared once, the closest first" {
  species = findings_of(
    daily("Zebra", "12:00", 30)
      + daily("Kudu", "09:00", 25)
      + daily("Warthog", "11:00", 20)
      + daily("Lion", "12:00", 19)
  ).whole.species
  expect compare(species).map(pair => "{species[pair.first].name} {species[pair.second].name}")
    == ["Zebra Warthog", "Kudu Warthog", "Zebra Kudu"]
}

test "one curve makes no pair" {
  expect compare(findings_of(daily("Zebra", "12:00", 30) + daily("Lion", "12:00", 1)).whole.species)
    .is_empty()
}

test "species with the same habits are all paired, though their overlaps tie" {
  rows = ["Eland", "Kudu", "Zebra"].map(name => daily(name, "12:00", 20)).join("")
  expect compare(findings_of(rows).whole.species).map(pair => (pair.first, pair.second))
    == [(0, 1), (0, 2), (1, 2)]
}
