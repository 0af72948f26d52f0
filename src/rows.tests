type Index = Int where 0 <= it < 4
type Count = Int where 0 <= it <= 6

// Returns each row's cell in the column "id".
fn ids_in(file: Str, source: Source = :sightings) -> List<Text> {
  var ids = List<Text>()
  each_row(source, file, ["id"], row => ids.push(row.cell("id")))
  ids
}

fn line_up(rows: [List<Text>], separator: csv.Separator, ending: Str = "\n") -> Text {
  rows.map(cells => cells.join("{Char(separator)}") + ending).join("")
}

test "wherever ditto marks are typed, every row is read or the file is refused" (
  column: Index,
  in_column: List<Index>,
  elsewhere: (Index, Index)?,
  separator: Index,
  is_windows: Bool,
) {
  var rows = List.filled_by(4, row => ["a", "{row}", "", "b"].map(cell => "{cell}"))
  for row in in_column { rows[row][column] = "\"" }
  if elsewhere is some((row, other)) { rows[row][other] = "\"" }

  rows.insert(0, ["first", "id", "note", "last"])
  file = line_up(rows, separators[separator], if is_windows { "\r\n" } else { "\n" })
  ids = ids_in(file) catch Problem(_) { return }
  expect ids == ["0", "1", "2", "3"]
}

table Break | text: Str {
  absent    | ""
  lf        | "\n"
  cr_lf     | "\r\n"
  cr        | "\r"
}

// A quoted cell, with some of the file's separators on each side of a break, and some of another's.
data Note { before: Count, line_break: Break, after: Count, others: Count }

test "just the cells with a line break and a row's worth of separators are refused" (
  note: Note,
  spare_columns: Index,
  row: Index,
  separator: Index,
  source: Source,
) {
  (own, other) = ("{Char(separators[separator])}", "{Char(separators[(separator + 1) % 4])}")
  text = own.repeat(note.before) + note.line_break.text + own.repeat(note.after)

  // The note may be in the header too. Each row has one separator more than it has spare columns.
  var rows = List.filled(4, List.filled<Text>(2 + spare_columns, "x"))
  for index, id in ["id", "1", "2", "3"] { rows[index][0] = id }
  rows[row][1] = "\"{text}{other.repeat(note.others)}x\""
  file = "\n" + line_up(rows, separators[separator])
  if note.line_break != :absent and note.before + note.after > spare_columns {
    _ = ids_in(file, source) catch e {
      expect (e.source, e.line) == (source, some(2 + row)) and e.message.contains("stray quote")
      return
    }

    panic("the file should have been refused")
  }

  expect ids_in(file, source) == ["1", "2", "3"]
}

test "an empty row is skipped, even if it quotes a line break and a row's worth of tabs" {
  empty = "\"\t\n\t\"\t\n"
  expect ids_in("{empty}id\tnote\n{empty}1\t\n{empty}") == ["1"]
}
