// Reads the cells of a CSV file by their column's name, and says where a mistake is.
import csv
import unicode
import ./money { Amount, Money, Percent, Hundredths, max_amount }
import ./naming { looks_blank, name_key }

pub data Mistake { line: Size, message: Text }

pub type Row { line: Size, cells: Map<Text, Text> }

fn contents(cell: Str) -> Text {
  if looks_blank(cell) { "" } else { "{unicode.trim(cell)}" }
}

// Passes on each row that isn't blank, and fails with the file's first mistake, whether that's
// found here or by `handle`. Every one of `columns` has to be there, so that a misspelled heading
// can't pass for "no limit". Other columns are ignored.
pub fn each_row(file: [u8], columns: [Str], handle: fn(Row) fails Mistake) {
  garbled = first_garbled_line(file)
  read_rows(file.utf8_lossy(), columns, handle) catch e {
    mistake = match e {
      csv.ParseError(bad) => Mistake { line: bad.line, message: "{bad.kind.message()}" }
      Mistake(found) => found
    }

    // A bad byte is the likely cause of any other mistake on its line, but not of a run-on row.
    line = garbled else fail mistake
    fail if line > mistake.line or mistake == runs_on(line) { mistake } else { not_utf8(line) }
  }

  if garbled is some(line) { fail not_utf8(line) }
}

fn first_garbled_line(file: [u8]) -> Size? {
  if file.utf8() is not none { return none }
  file.split('\n').list().find_where(line => line.utf8() is none).map(at => at + 1)
}

fn not_utf8(line: Size) -> Mistake {
  Mistake { line, message: "this isn't UTF-8 text, so save the file as CSV in UTF-8" }
}

fn runs_on(line: Size) -> Mistake {
  Mistake { line, message: "this row runs on into another, so check its quotation marks" }
}

fn read_rows(text: Str, columns: [Str], handle: fn(Row) fails Mistake) {
  lines = text.lines()
  var reader = csv.reader(text, ',')
  has_headings = next_row(edit reader, lines, width: none)
  headings = if has_headings { reader.row.map(name => name_key(name)) } else { List<Text>() }
  places = columns.map(column => find_column(headings, column, reader.line))

  while next_row(edit reader, lines, width: headings.size) {
    if reader.row.size != headings.size {
      fail csv.ParseError { line: reader.line, kind: :wrong_cell_count }
    }

    var cells = Map<Text, Text>()
    for at, column in columns { cells[column] = contents(reader.row[places[at]]) }

    if cells.any((_, cell) => not cell.is_empty()) { handle(Row { line: reader.line, cells }) }
  }
}

// Returns false at the end of the file. `width` is the number of cells in a whole row, or none for
// the headings, which decide it.
fn next_row(edit reader: csv.Reader, lines: [Str], width: Size?) -> Bool {
  loop {
    has_row = reader.next() catch bad {
      // Such a row ends where it can't be read any further.
      if width is some(cells) and is_run_on(lines[reader.line - 1..bad.line], cells) {
        fail runs_on(reader.line)
      }

      fail bad
    }

    if not has_row { return false }

    // The reader only skips a line that's empty.
    if not looks_blank(lines[reader.line - 1]) { break }
  }

  last_line = reader.line + reader.row.sum(cell => cell.count("\n"))
  if is_run_on(lines[reader.line - 1..last_line], width else reader.row.size) {
    fail runs_on(reader.line)
  }

  true
}

// CSV takes all that's between two stray quotation marks for one cell, even if it spans two rows.
fn is_run_on(row_lines: [Str], width: Size) -> Bool {
  [first, .., last] = row_lines else return false
  min(first.count(","), last.count(",")) >= width - 1
}

fn find_column(headings: [Text], column: Str, line: Size) -> Size {
  if headings.count(heading => heading == column) > 1 {
    fail Mistake { line, message: "more than one column is named {column}" }
  }

  headings.find_where(heading => heading == column)
    else fail Mistake { line, message: "there's no column named {column}" }
}

// A cell that stands alone, to be read by the same rules as a file's.
pub fn Row.of_cell(column: Str, cell: Str) -> Row {
  Row { line: 1, cells: Map.of_pairs([("{column}", contents(cell))]) }
}

pub fn Row.mistake(self, take message: Text) -> Mistake { Mistake { line: @line, message } }

pub fn Row.text(self, column: Str) -> Str {
  @cells.get(column) else panic("only the columns that were asked for are read")
}

pub fn Row.filled_text(self, column: Str) -> Str {
  if @text(column).is_empty() { fail @mistake("{column} is blank") }
  @text(column)
}

// Accepts only digits, with up to two after a point. Where thousands are marked with a point, 1.500
// means 1500, so it mustn't be read as 1.50.
fn is_plain_number(cell: Str) -> Bool {
  (whole, fraction) = cell.cut('.')
  is_digits(whole) and (fraction is none or fraction is some(d) and d.size <= 2 and is_digits(d))
}

fn is_digits(text: Str) -> Bool {
  not text.is_empty() and text.bytes.all(byte => byte.is_digit())
}

pub fn Row.amount(self, column: Str) -> Amount {
  cell = @filled_text(column)
  if not is_plain_number(cell) {
    fail @mistake("{column} is \"{cell}\", but has to be an amount such as 1200 or 1200.50")
  }

  if Money.read(cell) is some(number) and Amount.of(number) is some(amount) { return amount }
  fail @mistake("{column} is over {max_amount.text().with_commas()}")
}

pub fn Row.optional_amount(self, column: Str) -> Amount? {
  if @text(column).is_empty() { none } else { @amount(column) }
}

// A blank cell is 0. The % sign is needed only between 0 and 1, since a spreadsheet may export 20%
// as 0.2.
pub fn Row.percent(self, column: Str) -> Percent {
  claim if succeeds { result == 0 or result >= 1 or @text(column).ends_with("%") }

  cell = @text(column)
  if cell.is_empty() { return 0 }

  digits = cell.trim_suffix("%")
  if is_plain_number(digits)
      and Hundredths.read(digits) is some(number)
      and Percent.of(number) is some(percent)
      and (cell.ends_with("%") or not (0 < percent < 1)) {
    return percent
  }

  if is_fraction(cell) {
    fail @mistake(
      "{column} is \"{cell}\", which may be a fraction, so write the percentage with a % sign"
    )
  }

  fail @mistake("{column} is \"{cell}\", but has to be from 0 to 100, with at most two decimals")
}

// True of a bare number between 0 and 1 with any number of decimals, such as 0.125 for 12.5%.
fn is_fraction(cell: Str) -> Bool {
  (whole, some(decimals)) = cell.cut('.') else return false
  whole.bytes.all(byte => byte == '0')
    and is_digits(decimals)
    and decimals.bytes.any(byte => byte != '0')
}
