// Reads the cells of a CSV file by their column's name, and says where a mistake is.
import csv
import ./cell { Cell, Refusal }
import ./naming { looks_blank, name_key }

pub data Mistake { line: Size, message: Text }

pub type Row { line: Size, cells: List<Cell> }

// Passes on each row that isn't blank, and fails with the file's first mistake, whether that's
// found here or is a row that `handle` refuses. Every one of `columns` has to be there, so that a
// misspelled heading can't pass for "no limit". Other columns are ignored.
pub fn each_row(file: [u8], columns: [Str], handle: fn(Row) fails Refusal) {
  garbled = first_garbled_line(file)
  read_rows(file.utf8_lossy(), columns, handle) catch e {
    mistake = match e {
      csv.ParseError(bad) => Mistake { line: bad.line, message: "{bad.kind.message()}" }
      Mistake(found) => found
    }

    // A bad byte is the likely cause of any other mistake on its line, but not of a run-on row.
    line = garbled else fail mistake
    fail if line > mistake.line or mistake == runs_on(line) { mistake } else { not_utf8(line) }
  }

  if garbled is some(line) { fail not_utf8(line) }
}

fn first_garbled_line(file: [u8]) -> Size? {
  if file.utf8() is not none { return none }
  file.split('\n').list().find_where(line => line.utf8() is none).map(at => at + 1)
}

fn not_utf8(line: Size) -> Mistake {
  Mistake { line, message: "this isn't UTF-8 text, so save the file as CSV in UTF-8" }
}

fn runs_on(line: Size) -> Mistake {
  Mistake { line, message: "this row runs on into another, so check its quotation marks" }
}

fn read_rows(text: Str, columns: [Str], handle: fn(Row) fails Refusal) {
  lines = text.lines()
  var reader = csv.reader(text, ',')
  has_headings = next_row(edit reader, lines, width: none)
  headings = if has_headings { reader.row.map(name => name_key(name)) } else { List<Text>() }
  places = columns.map(column => find_column(headings, column, reader.line))

  while next_row(edit reader, lines, width: headings.size) {
    if reader.row.size != headings.size {
      fail csv.ParseError { line: reader.line, kind: :wrong_cell_count }
    }

    cells = List.filled_by(columns.size, at => Cell.new(columns[at], reader.row[places[at]]))
    if cells.all(found => found.is_blank()) { continue }

    row = Row { line: reader.line, cells }
    handle(row) catch refusal { fail Mistake { line: row.line, message: refusal.message } }
  }
}

// Returns false at the end of the file. `width` is the number of cells in a whole row, or none for
// the headings, which decide it.
fn next_row(edit reader: csv.Reader, lines: [Str], width: Size?) -> Bool {
  loop {
    has_row = reader.next() catch bad {
      // Such a row ends where it can't be read any further.
      if width is some(cells) and is_run_on(lines[reader.line - 1..bad.line], cells) {
        fail runs_on(reader.line)
      }

      fail bad
    }

    if not has_row { return false }

    // The reader only skips a line that's empty.
    if not looks_blank(lines[reader.line - 1]) { break }
  }

  last_line = reader.line + reader.row.sum(cell => cell.count("\n"))
  if is_run_on(lines[reader.line - 1..last_line], width else reader.row.size) {
    fail runs_on(reader.line)
  }

  true
}

// CSV takes all that's between two stray quotation marks for one cell, even if it spans two rows.
fn is_run_on(row_lines: [Str], width: Size) -> Bool {
  [first, .., last] = row_lines else return false
  min(first.count(","), last.count(",")) >= width - 1
}

fn find_column(headings: [Text], column: Str, line: Size) -> Size {
  if headings.count(heading => heading == column) > 1 {
    fail Mistake { line, message: "more than one column is named {column}" }
  }

  headings.find_where(heading => heading == column)
    else fail Mistake { line, message: "there's no column named {column}" }
}

pub fn Row.cell(self, column: Str) -> read Cell {
  @cells.first_where(found => found.column == column)
    else panic("only the columns that were asked for are read")
}
