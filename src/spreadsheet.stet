// Reads a CSV file whose first row names its columns.
import csv
import unicode
import ./names

pub data InvalidRow { row: Size, message: Text }

// The columns that are read. They may be in any order, and any others are ignored.
pub data Columns { required: List<Text>, optional: List<Text> = [] }

// One row below the headings.
pub type Cells {
  pub readonly row: Size,  // as a spreadsheet numbers it
  texts: [Text],
  header: read Header,
}

// An optional column may be missing, which is the same as leaving it empty.
pub fn Cells.text(self, column: Str) -> Text {
  at = @header.positions.get(column) else return ""
  unicode.trim(@texts[at])
}

pub fn Cells.invalid(self, message: Str) -> InvalidRow { InvalidRow { row: @row, message } }

// Empty rows are numbered, and skipped.
pub fn read<T: Owned>(
  source: Str,
  columns: Columns,
  read_row: fn(Cells) -> T fails InvalidRow,
) -> List<T> {
  var reader = csv.reader_with_blank_lines(source.trim_prefix("\u{feff}"), ',')
  var header: Header? = none, rows = List<T>(), number: Size = 0
  loop {
    number += 1
    has_row = reader.next() catch e {
      fail InvalidRow { row: number, message: "{e.kind.message()}" }
    }

    if not has_row { break }
    if reader.row.all(text => text.is_blank()) { continue }
    if header is some(found) {
      cells = Cells { row: number, texts: reader.row, header: found }
      if cells.texts.size != found.width {
        fail cells.invalid("a row has a different number of cells than the header")
      }

      rows.push(read_row(cells))
    } else {
      header = Header(reader.row, columns, number)
    }
  }

  if header is none { fail no_column(columns.required[0], 1) }
  rows
}

table column_named(key: Str) -> Str {
  "description" => "item"
  "qty"         => "quantity"
  else          => key
}

// Where each column that's read is, and how many columns there are in all.
type Header { positions: Map<Text, Size>, width: Size }

fn Header.new(headings: [Text], columns: Columns, number: Size) -> Header {
  var positions = Map<Text, Size>()
  for at, heading in headings {
    column = Text(column_named(names.key(heading)))
    if not columns.required.has(column) and not columns.optional.has(column) { continue }
    if positions.has(column) {
      fail InvalidRow { row: number, message: "two columns could be the \"{column}\" column" }
    }

    positions[column] = at
  }

  for column in columns.required {
    if not positions.has(column) { fail no_column(column, number) }
  }

  Header { positions, width: headings.size }
}

fn no_column(column: Str, number: Size) -> InvalidRow {
  InvalidRow { row: number, message: "there's no \"{column}\" column" }
}
