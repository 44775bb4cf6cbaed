// Reads the rows of a CSV file, finds their cells by column, and says where a mistake is.
import csv
import ./cell { Cell, Refusal }
import ./naming { looks_blank, name_key }

pub data Mistake { line: Size, message: Text }

pub type Row { line: Size, cells: List<Cell> }

pub fn Row.cell(self, column: Str) -> read Cell {
  @cells.first_where(found => found.column == column)
    else panic("only the columns that were asked for are read")
}

// Passes on each row that isn't blank, and fails with the file's first mistake, whether that's
// found here or is a row that `handle` refuses. Every one of `columns` has to be there, so that a
// misspelled heading can't pass for "no limit". Other columns are ignored.
pub fn each_row(file: [u8], columns: [Str], handle: fn(Row) fails Refusal) {
  garbled = first_garbled_line(file)
  read_rows(file.utf8_lossy(), columns, handle) catch e {
    mistake = match e {
      csv.ParseError(bad) => Mistake { line: bad.line, message: "{bad.kind.message()}" }
      RunOn(row) => runs_on(row.line)
      Mistake(found) => found
    }

    // A bad byte is the likely cause of any other mistake on its line, but not of a run-on row.
    line = garbled else fail mistake
    is_byte_first = line < mistake.line or line == mistake.line and e is not RunOn(_)
    fail if is_byte_first { not_utf8(line) } else { mistake }
  }

  if garbled is some(line) { fail not_utf8(line) }
}

fn first_garbled_line(file: [u8]) -> Size? {
  if file.utf8() is not none { return none }
  file.split('\n').list().find_where(line => line.utf8() is none).map(at => at + 1)
}

fn not_utf8(line: Size) -> Mistake {
  Mistake { line, message: "this isn't UTF-8 text, so save the file as CSV in UTF-8" }
}

fn runs_on(line: Size) -> Mistake {
  Mistake { line, message: "this row runs on into another, so check its quotation marks" }
}

fn read_rows(text: Str, columns: [Str], handle: fn(Row) fails Refusal) {
  lines = text.lines()
  var reader = csv.reader(text, ',')
  headings = read_headings(edit reader, lines)
  places = columns.map(column => find_column(headings, column, reader.line))

  while next_row(edit reader, lines) is some(raw) {
    raw.check(width: headings.size)
    cells = List.filled_by(columns.size, at => Cell.new(columns[at], reader.row[places[at]]))
    if cells.all(found => found.is_blank()) { continue }

    row = Row { line: raw.line, cells }
    handle(row) catch refusal { fail Mistake { line: row.line, message: refusal.message } }
  }
}

// Returns their keys. An empty file has none.
fn read_headings(edit reader: csv.Reader, lines: [Str]) -> List<Text> {
  raw = next_row(edit reader, lines) else return []

  // The headings decide how wide a row is, so they can't be checked until they've been read.
  raw.check(width: raw.cell_count())
  reader.row.map(name => name_key(name))
}

fn find_column(headings: [Text], column: Str, line: Size) -> Size {
  if headings.count(heading => heading == column) > 1 {
    fail Mistake { line, message: "more than one column is named {column}" }
  }

  headings.find_where(heading => heading == column)
    else fail Mistake { line, message: "there's no column named {column}" }
}

// What the CSV reader took for one row, which starts at `line`. If a quotation mark stopped the
// reader, `lines` ends where it stopped.
type RawRow { line: Size, lines: [Str], outcome: Outcome }
type Outcome = cells(count: Size) | stopped(csv.ParseError)

// Returns none at the end of the file. The row's cells are left in the reader.
fn next_row(edit reader: csv.Reader, lines: [Str]) -> RawRow? {
  loop {
    has_row = reader.next() catch bad {
      return RawRow {
        line: reader.line,
        lines: lines[reader.line - 1..bad.line],
        outcome: :stopped(bad),
      }
    }

    if not has_row { return none }

    // The reader only skips a line that's empty.
    if not looks_blank(lines[reader.line - 1]) { break }
  }

  last_line = reader.line + reader.row.sum(text => text.count("\n"))
  RawRow {
    line: reader.line,
    lines: lines[reader.line - 1..last_line],
    outcome: :cells(reader.row.size),
  }
}

// Fails if the reader was stopped.
fn RawRow.cell_count(self) -> Size {
  match @outcome {
    :cells(count) => count
    :stopped(bad) => fail bad
  }
}

type RunOn { line: Size }

// Fails unless this is one row of `width` cells. Running on is reported first, since it can be the
// cause of the other faults.
fn RawRow.check(self, width: Size) {
  if is_run_on(@lines, width) { fail RunOn { line: @line } }
  if @cell_count() != width { fail csv.ParseError { line: @line, kind: :wrong_cell_count } }
}

// CSV takes all that's between two stray quotation marks for one cell, even if it spans two rows.
fn is_run_on(row_lines: [Str], width: Size) -> Bool {
  [first, .., last] = row_lines else return false
  min(first.count(","), last.count(",")) >= width - 1
}
