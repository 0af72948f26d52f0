// Reads the rows of a CSV file by their column names, and says where a mistake is.
import csv
import time
import unicode
import ./local_time { LocalTime, TimeOfDay }
import ./names { key_of }

const separators: List<csv.Separator> = [',', ';', '\t', '|']

pub type Source = sightings | sun | cameras | parts

// A mistake in one of the files, with its line if it has one.
pub data Problem { source: Source, line: Int? = none, message: Text }

pub type Row { source: Source, header: [Text], reader: read csv.Reader }

// Passes each row to `handle`. The header needs each of `columns` once, and may have any others.
pub fn each_row(source: Source, text: Str, columns: [Str], handle: fn(Row) fails Problem) {
  {
    separator = separator_of(text, columns)
    var reader = csv.reader(text, separator)
    header = read_header(edit reader)
    if not header.is_empty() { Row { source, header, reader }.check_quotes(separator) }
    for column in columns {
      if not header.has(column) {
        fail Problem { source, message: "there's no column named \"{column}\"" }
      }

      if header.count(name => name == column) > 1 {
        fail csv.ParseError { line: reader.line, kind: :duplicate_column }
      }
    }

    while next_row(edit reader) {
      row = Row { source, header, reader }
      row.check_quotes(separator)
      if reader.row.size != header.size {
        fail csv.ParseError { line: reader.line, kind: :wrong_cell_count }
      }

      handle(row)
    }
  } catch csv.ParseError(e) {
    fail Problem { source, line: e.line, message: "{e.kind.message()}" }
  }
}

fn is_unseen(char: Char) -> Bool { char.is_space() or unicode.is_default_ignorable(char) }

fn is_blank(cell: Str) -> Bool { cell.chars.all(char => is_unseen(char)) }

// Moves on to the next row that has something in it, or returns false if there's none.
fn next_row(edit reader: csv.Reader) -> Bool {
  while reader.next() {
    if not reader.row.all(cell => is_blank(cell)) { return true }
  }

  false
}

fn read_header(edit reader: csv.Reader) -> List<Text> {
  if next_row(edit reader) { reader.row.map(name => key_of(name)) } else { [] }
}

// Returns the separator that finds all of `columns`, since other columns may be full of any of
// them. If none does, the likeliest gives the most helpful message.
fn separator_of(text: Str, columns: [Str]) -> csv.Separator {
  for separator in separators {
    var reader = csv.reader(text, separator)
    header = read_header(edit reader) catch csv.ParseError(_) { continue }
    if columns.all(column => header.has(column)) { return separator }
  }

  // The guess goes by the first few rows, so empty ones would sway it.
  csv.guess_separator(text.lines().filter(line => not looks_empty(line)).join("\n"))
}

fn looks_empty(line: Str) -> Bool {
  line.chars.all(char => is_unseen(char) or char == '"' or separators.any(one => Char(one) == char))
}

pub fn Row.problem(self, message: Str) -> Problem {
  Problem { source: @source, line: @reader.line, message }
}

// To CSV, all that's between two stray quotes is one cell. If they're in the same column, the
// joined row even has the right length, but that cell has a line break and a row's worth of
// separators.
fn Row.check_quotes(self, separator: csv.Separator) {
  for cell in @reader.row {
    has_line_break = cell.bytes.any(byte => byte is '\n' | '\r')
    if has_line_break and cell.bytes.count(byte => byte == separator) >= @header.size - 1 {
      fail @problem(
        "a quoted cell seems to hold other rows: look for a stray quote, such as a ditto mark"
      )
    }
  }
}

fn Row.cell(self, column: Str) -> Str {
  at = @header.find(column) else panic("the header was checked for this column")
  unicode.trim(@reader.row[at])
}

pub fn Row.has(self, column: Str) -> Bool { not is_blank(@cell(column)) }

pub fn Row.text(self, column: Str) -> Text {
  cell = @cell(column)
  if is_blank(cell) { fail @problem("the {column} is blank") }
  cell
}

pub fn Row.date(self, column: Str) -> time.Date {
  time.Date.parse(@text(column)) else fail @unlike(column, "2026-06-01", noun: "date")
}

pub fn Row.time_of_day(self, column: Str) -> TimeOfDay {
  local_time.parse_time_of_day(@text(column)) else fail @unlike(column, "05:42")
}

pub fn Row.local_time(self, column: Str) -> LocalTime {
  local_time.parse(@text(column)) else fail @unlike(column, "2026-06-01 05:42")
}

fn Row.unlike(self, column: Str, example: Str, noun: Str? = none) -> Problem {
  @problem("can't read the {noun else column} \"{@text(column)}\": expected one like {example}")
}
