// Runs the command for its doubts, and for the order of all its warnings.
import server/scenarios { CommandResult, run_command, write_file }
import ../helpers { at, stamp }
import ../local_time { hour }
import ../main { inputs, sightings, with_tool }
import ./fixtures {
  by_day, by_day_at_pan, dam_all_day, dam_by_night, doubt_of, from_july, kudu_and_lion, mark,
  night_table_of, no_peak_for, no_share_for, pan_all_day, run_july, run_parts, seen_at, write_parts,
  write_survey,
}

test "pictures that are left out are reported" with scenarios {
  with_tool(() => {
    write_file("seen.csv", sightings() + "North,Lion,2026-05-31 23:59\n")
    expect run_command("{inputs} -o clocks.svg") == CommandResult {
      stderr: "waterhole: Left out: 1 picture from outside the cameras' working hours\n",
    }
  })
}

test "an animal whose only camera is off at night is doubtful" with scenarios {
  with_tool(() => {
    result = run_july(kudu_and_lion(), by_day("Pan") + dam_all_day)
    expect result.stderr == doubt_of("Kudu")

    // The cards are the hours watched, the kudu, the lion and their pair.
    cards = result.stdout.split_text(`<use href="#face"/>`).list()[1..]
    expect cards.map(card => card.contains(mark)) == [false, true, false, true]
  })
}

test "a night camera makes an animal doubtful, unless it's as good a spot" with scenarios {
  with_tool(() => {
    at_pan = seen_at("Pan", "Kudu", ["03:00", "09:00", "15:00", "21:00"])
    (each_night, stderr) = each((0, doubt_of("Kudu")), (12, doubt_of("Kudu")), (2, ""))

    // Its visits to Dam are spread evenly over the night.
    var at_dam = ""
    for dusk in [at("2026-07-01 18:00"), at("2026-07-02 18:00")] {
      for index in 0..each_night {
        at_dam.add("Dam,Kudu,{stamp(dusk + (2 * index + 1) * 6 * hour / each_night)}\n")
      }
    }

    expect run_july(at_pan + at_dam, pan_all_day + dam_by_night).stderr == stderr
  })
}

test "an animal that shuns one of two cameras with the same hours isn't doubtful" with scenarios {
  with_tool(() => {
    expect run_july(by_day_at_pan("Kudu"), by_day("Pan") + by_day("Dam")).stderr == ""
  })
}

test "a doubt is one line, even if the name has a line break" with scenarios {
  with_tool(() => {
    expect run_july(by_day_at_pan("\"Greater\nkudu\""), by_day("Pan") + dam_all_day).stderr
      == doubt_of(`Greater\x0akudu`)
  })
}

test "--table gives the chart's warnings, and marks the same doubts" with scenarios {
  with_tool(() => {
    seen = kudu_and_lion() + "Pan,Lion,2026-07-01 23:00\n"
    drawn = run_july(seen, by_day("Pan") + dam_all_day)
    written = run_command("{inputs} --min-visits 5 --table")
    expect written.stderr == drawn.stderr and drawn.stderr.lines().size == 2
    expect written.stdout.lines()[1..].map(line => line.ends_with(",yes")) == [true, false, true]
  })
}

test "doubts come last, in the order of the cards, and only for curves that are drawn"
    with scenarios {
  with_tool(() => {
    seen = by_day_at_pan("Kudu")
      + by_day_at_pan("Eland")
      + by_day_at_pan("Plains zebra")
      + seen_at("Pan", "Plains zebra", ["10:00", "23:00"])
    cameras = by_day("Pan") + dam_all_day
    left_out = "waterhole: Left out: 3 pictures from outside the cameras' working hours\n"
    expect run_july(seen, cameras).stderr
      == left_out + doubt_of("Plains zebra") + doubt_of("Eland") + doubt_of("Kudu")
    expect run_july(seen, cameras, "--min-visits 10").stderr == left_out + doubt_of("Plains zebra")
    expect run_july(seen, cameras, "--min-visits 5 --species kudu").stderr
      == left_out + doubt_of("Kudu")
  })
}

test "the warnings about the survey come before those about a species" with scenarios {
  with_tool(() => {
    seen = from_july("Pan,Kudu,DATE 06:22", 3) + "Pan,Kudu,2026-07-01 23:00\n"
    write_survey(seen, cameras: by_day("Pan") + "Hill,2026-07-01 00:00,2026-07-01 00:05\n")
    expect run_command("{inputs} --min-visits 3 --night --table") == CommandResult {
      stdout: night_table_of(",Kudu,,,3,36.1,,,yes,"),
      stderr: "waterhole: Left out: 1 picture from outside the cameras' working hours\n"
        + "waterhole: Some hours were watched less than a tenth as long as others, "
        + "so a few visits there can swing a curve and its overlaps\n"
        + "waterhole: Some hours were never watched, so no night share is given\n"
        + no_peak_for("Kudu")
        + doubt_of("Kudu"),
    }
  })
}

test "warnings go part by part, after the pictures that were left out" with scenarios {
  with_tool(() => {
    seen = by_day_at_pan("Kudu") + "Pan,Kudu,2026-07-01 23:00\n"
    cameras = by_day("Pan") + dam_all_day + "Hill,2026-07-01 00:00,2026-07-01 00:05\n"
    part_rows = "Thin,Pan,,\nThin,Hill,,\nPan,Pan,,\nBoth,,,\n"
    expect run_parts(seen, cameras, part_rows, each("", "--table")).stderr.lines() == [
      "waterhole: Left out: 1 picture from outside the cameras' working hours",
      "waterhole: Thin: Some hours were watched less than a tenth as long as others, "
        + "so a few visits there can swing a curve and its overlaps",
      "waterhole: Thin: Kudu's curve may reflect the cameras' hours, and not its habits",
      "waterhole: Both: Kudu's curve may reflect the cameras' hours, and not its habits",
    ]
  })
}

test "a part's peaks are warned of first, then its shares, and then its doubts" with scenarios {
  with_tool(() => {
    // The first date ends at 23:00 on the stretched clock, so that part has an hour of hatching.
    seen = ["12:00", "23:10", "23:50"].map(
      time => "Pan,Kudu,2026-07-01 {time}\nPan,Lion,2026-07-01 {time}\n"
    )
    write_survey(
      seen.join("") + "Pan,Lion,2026-07-01 22:30\n",
      "2026-07-01,05:00,19:00\n2026-07-02,07:00,17:00",
      "Pan,2026-07-01 00:00,2026-07-03 00:00\nDam,2026-07-01 18:00,2026-07-02 00:00",
    )
    write_parts("First,,,2026-07-01\nPan,Pan,,")
    names = ["First: Lion", "First: Kudu"]
    lines = names.map(no_peak_for) + names.map(no_share_for) + names.map(doubt_of)
    expect run_command(
      "{inputs} --min-visits 3 --night --parts parts.csv -o out {each("", "--table")}"
    ) == CommandResult { stderr: lines.join("") }
  })
}
