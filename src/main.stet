// The command line: reads the survey's files, and prints or saves the chart or its table.
import cli
import io
import system
import ./activity { Findings, GapMinutes, MinVisits, Settings }
import ./chart
import ./curves { Smoothing }
import ./figures
import ./rows { Problem, Source }
import ./survey
import ./warnings

const defaults = Settings {}

// Draws an SVG of when each species visits a waterhole, from CSV files.
data Options {
  sightings: cli.File,  // a row for each picture: camera,species,time
  sun: cli.File,  // a row for each date: date,sunrise,sunset
  cameras: cli.File,  // a row for each time that a camera worked: camera,start,end
  parts: cli.File?,  // compare these parts of the survey: part,camera,from,to
  out: cli.File?,  // save the chart or the table here, in place of printing it
  table: Bool,  // write the chart's figures as CSV, in place of the SVG
  wants_night_share: Bool,  // give the percentage of each species' activity that's by night
  species: List<Text>,  // draw only this species, and any others that are named
  gap: GapMinutes = defaults.gap,  // a longer pause than this between pictures ends a visit
  smoothing: Smoothing = defaults.smoothing,  // how far each visit is spread around the clock
  min_visits: MinVisits = defaults.min_visits,  // the fewest visits that get a curve
}

Options is cli.Cli {
  sightings as "SIGHTINGS",
  sun as "--sun FILE",
  cameras as "--cameras FILE",
  parts as "--parts FILE",
  out as "-o --out FILE",
  wants_night_share as "--night",
  species as "--species NAME",
  gap as "--gap MINUTES",
  smoothing as "--smoothing MINUTES"
}

fn Options.file(self, source: Source) -> cli.File? {
  match source {
    :sightings => @sightings
    :sun => @sun
    :cameras => @cameras
    :parts => @parts
  }
}

fn Options.would_overwrite_input(self) -> Bool {
  claim if succeeds and not result and @out is some(out) {
    every source: Source {
      if @file(source) is some(input) { io.is_same_file(out.path(), input.path()) returned false }
    }
  }

  out = @out else return false
  for source in Source.all {
    if @file(source) is some(input) and io.is_same_file(out.path(), input.path()) { return true }
  }

  false
}

fn Options.describe(self, problem: Problem) -> Text {
  line = if problem.line is some(number) { ", line {number}" } else { "" }
  file = @file(problem.source) else panic("only a file that was given can have a mistake")
  "{file.text()}{line}: {problem.message}"
}

fn report(exit_code: u8, message: Str) -> u8 {
  io.report(exit_code, "waterhole: {system.unquoted_line(message)}")
}

fn analyze_files(options: Options) -> Findings {
  source = survey.read_csv(
    io.read_text(options.sightings.path()),
    io.read_text(options.sun.path()),
    io.read_text(options.cameras.path()),
    if options.parts is some(file) { io.read_text(file.path()) } else { none },
  )
  settings = Settings {
    gap: options.gap,
    smoothing: options.smoothing,
    min_visits: options.min_visits,
    wants_night_share: options.wants_night_share,
  }

  var findings = activity.analyze(source, settings)
  if not options.species.is_empty() { findings.keep_only(options.species) }
  findings
}

fn print_warnings(findings: Findings) {
  for warning in warnings.for_standard_error(findings) {
    io.print_error("waterhole: {system.unquoted_line(warning)}")
  }
}

fn main() -> u8 {
  // The chart is never saved over one of the survey's files, and 0 means that it was written.
  claim before io.save_or_print(_, _) { last Options.would_overwrite_input returned false }
  claim if result == 0 { cli.report called or io.save_or_print returned _ }

  // Only a wrong option or a file that can't be read exits with 2.
  claim if result == 2 {
    cli.report called or analyze_files failed _ or Options.would_overwrite_input returned true
  }

  // A repeated option would drop its first file, which --out could then overwrite.
  options = cli.read<Options>("waterhole", reject_repeats: true) catch e { return cli.report(e) }
  findings = analyze_files(options) catch e {
    return match e {
      Problem(problem) => report(1, options.describe(problem))
      io.Error(reason) => report(2, "{reason}")
    }
  }

  print_warnings(findings)
  output = if options.table { figures.write(findings) } else { chart.draw(findings) }

  {
    if options.would_overwrite_input() { return report(2, "--out is one of the input files") }
    io.save_or_print(options.out?.path(), add => add(output))
  } catch e {
    return report(3, "couldn't write the {if options.table { "table" } else { "chart" }}: {e}")
  }

  0
}
