import ./helpers { findings_of }

fn header_for(cameras: Str) -> List<Text> { for_chart_header(findings_of("", cameras)) }

test "a barely watched hour gets a warning, unless it's beside well watched ones" {
  var nights = "camera,start,end\n"
  for date in 10..20 {
    nights.add("North,2026-06-{date} 18:00,2026-06-{date + 1} 06:00\n")
  }

  expect header_for(nights).is_empty()
  expect header_for(nights + "North,2026-06-12 17:55,2026-06-12 18:00").is_empty()

  at_noon = header_for(nights + "North,2026-06-12 12:00,2026-06-12 12:05")
  expect at_noon.size == 1 and at_noon[0].starts_with("Some hours were watched less than a tenth")
}
