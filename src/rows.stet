// Reads the rows of a CSV file by their column names, and says where a mistake is.
import csv
import time
import unicode
import ./local_time { LocalTime, TimeOfDay }
import ./names { key_of }

pub type Source = sightings | sun | cameras

// A mistake in one of the three files, with its line if it has one.
pub data Problem { source: Source, line: Int? = none, message: Text }

pub type Row { source: Source, reader: read csv.Reader }

// Passes each row to `handle`. The header needs all of `columns`, and may have others.
pub fn each_row(source: Source, text: Str, columns: [Str], handle: fn(Row) fails Problem) {
  {
    var reader = csv.named_reader(text, csv.guess_separator(text))
    reader.rename_columns(name => key_of(name))
    for column in columns {
      if not reader.names.has(column) {
        fail Problem { source, message: "there's no column named \"{column}\"" }
      }
    }

    while reader.next() { handle(Row { source, reader }) }
  } catch csv.ParseError(e) {
    fail Problem { source, line: e.line, message: "{e.kind.message()}" }
  }
}

pub fn Row.problem(self, message: Str) -> Problem {
  Problem { source: @source, line: @reader.line, message }
}

pub fn Row.text(self, column: Str) -> Text {
  cell = unicode.trim(@reader.get(column) else panic("the header was checked for this column"))
  if cell.chars.all(char => char.is_space() or unicode.is_default_ignorable(char)) {
    fail @problem("the {column} is blank")
  }

  cell
}

pub fn Row.date(self, column: Str) -> time.Date {
  time.Date.parse(@text(column)) else fail @unlike(column, "2026-06-01")
}

pub fn Row.time_of_day(self, column: Str) -> TimeOfDay {
  local_time.parse_time_of_day(@text(column)) else fail @unlike(column, "05:42")
}

pub fn Row.local_time(self, column: Str) -> LocalTime {
  local_time.parse(@text(column)) else fail @unlike(column, "2026-06-01 05:42")
}

fn Row.unlike(self, column: Str, example: Str) -> Problem {
  @problem("can't read the {column} \"{@text(column)}\": expected one like {example}")
}
