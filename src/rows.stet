// Reads the rows of a CSV file by their column names, and says where a mistake is.
import csv
import time
import unicode
import ./local_time { LocalTime, TimeOfDay }
import ./names { key_of }

const separators: List<csv.Separator> = [',', ';', '\t', '|']

pub type Source = sightings | sun | cameras

// A mistake in one of the three files, with its line if it has one.
pub data Problem { source: Source, line: Int? = none, message: Text }

pub type Row { source: Source, header: [Text], reader: read csv.Reader }

// Passes each row to `handle`. The header needs each of `columns` once, and may have any others.
pub fn each_row(source: Source, text: Str, columns: [Str], handle: fn(Row) fails Problem) {
  {
    var reader = csv.reader(text, separator_of(text, columns))
    header = read_header(edit reader)
    for column in columns {
      if not header.has(column) {
        fail Problem { source, message: "there's no column named \"{column}\"" }
      }

      if header.count(name => name == column) > 1 {
        fail csv.ParseError { line: reader.line, kind: :duplicate_column }
      }
    }

    while reader.next() {
      if reader.row.size != header.size {
        fail csv.ParseError { line: reader.line, kind: :wrong_cell_count }
      }

      handle(Row { source, header, reader })
    }
  } catch csv.ParseError(e) {
    fail Problem { source, line: e.line, message: "{e.kind.message()}" }
  }
}

fn read_header(edit reader: csv.Reader) -> List<Text> {
  if reader.next() { reader.row.map(name => key_of(name)) } else { [] }
}

// Returns the separator that finds all of `columns`, since other columns may be full of any of
// them. If none does, the likeliest gives the most helpful message.
fn separator_of(text: Str, columns: [Str]) -> csv.Separator {
  for separator in separators {
    var reader = csv.reader(text, separator)
    header = read_header(edit reader) catch csv.ParseError(_) { continue }
    if columns.all(column => header.has(column)) { return separator }
  }

  csv.guess_separator(text)
}

pub fn Row.problem(self, message: Str) -> Problem {
  Problem { source: @source, line: @reader.line, message }
}

pub fn Row.text(self, column: Str) -> Text {
  at = @header.find(column) else panic("the header was checked for this column")
  cell = unicode.trim(@reader.row[at])
  if cell.chars.all(char => char.is_space() or unicode.is_default_ignorable(char)) {
    fail @problem("the {column} is blank")
  }

  cell
}

pub fn Row.date(self, column: Str) -> time.Date {
  time.Date.parse(@text(column)) else fail @unlike(column, "2026-06-01")
}

pub fn Row.time_of_day(self, column: Str) -> TimeOfDay {
  local_time.parse_time_of_day(@text(column)) else fail @unlike(column, "05:42")
}

pub fn Row.local_time(self, column: Str) -> LocalTime {
  local_time.parse(@text(column)) else fail @unlike(column, "2026-06-01 05:42")
}

fn Row.unlike(self, column: Str, example: Str) -> Problem {
  @problem("can't read the {column} \"{@text(column)}\": expected one like {example}")
}
