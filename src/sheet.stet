// Reads the cells of a CSV file by their column's name, and says where a mistake is.
import csv
import unicode
import ./money { Amount, Money, Percent, Hundredths, max_amount }

pub data Mistake { line: Size, message: Text }

pub type Row { line: Size, cells: Map<Text, Text> }

// Returns each row that isn't blank. Every one of `columns` has to be there, so that a misspelled
// heading can't pass for "no limit". Other columns are ignored.
pub fn rows(file: [u8], columns: [Str]) -> List<Row> {
  text = file.utf8() else fail not_utf8(file)
  read_rows(text, columns) catch csv.ParseError(e) {
    fail Mistake { line: e.line, message: "{e.kind.message()}" }
  }
}

fn not_utf8(file: [u8]) -> Mistake {
  at = file.split('\n').list().find_where(line => line.utf8() is none)
    else panic("a file is UTF-8 if all of its lines are")
  Mistake { line: at + 1, message: "this isn't UTF-8 text, so save the file as CSV in UTF-8" }
}

fn read_rows(text: Str, columns: [Str]) -> List<Row> {
  var reader = csv.named_reader(text, ',')
  reader.rename_columns(name => unicode.name_key(name))
  for column in columns {
    if not reader.names.any(name => name == column) {
      fail Mistake { line: reader.line, message: "there's no column named {column}" }
    }
  }

  var found = List<Row>()
  while reader.next() {
    var cells = Map<Text, Text>()
    for column in columns {
      cells[column] = unicode.trim(reader.get(column) else panic("the heading was checked"))
    }

    if cells.any((_, cell) => not cell.is_empty()) { found.push(Row { line: reader.line, cells }) }
  }

  found
}

pub fn Row.mistake(self, take message: Text) -> Mistake { Mistake { line: @line, message } }

pub fn Row.text(self, column: Str) -> Str {
  @cells.get(column) else panic("only the columns that were asked for are read")
}

pub fn Row.filled_text(self, column: Str) -> Str {
  if @text(column).is_empty() { fail @mistake("{column} is blank") }
  @text(column)
}

// Accepts only digits, with up to two after a point. Where thousands are marked with a point, 1.500
// means 1500, so it mustn't be read as 1.50.
fn is_plain_number(cell: Str) -> Bool {
  (whole, fraction) = cell.cut('.')
  is_digits(whole) and (fraction is none or fraction is some(d) and d.size <= 2 and is_digits(d))
}

fn is_digits(text: Str) -> Bool {
  not text.is_empty() and text.bytes.all(byte => byte.is_digit())
}

pub fn Row.amount(self, column: Str) -> Amount {
  cell = @filled_text(column)
  if not is_plain_number(cell) {
    fail @mistake("{column} is \"{cell}\", but has to be an amount such as 1200 or 1200.50")
  }

  if Money.read(cell) is some(number) and Amount.of(number) is some(amount) { return amount }
  fail @mistake("{column} is over {max_amount.text().with_commas()}")
}

pub fn Row.optional_amount(self, column: Str) -> Amount? {
  if @text(column).is_empty() { none } else { @amount(column) }
}

// A blank cell is 0, and the % sign is optional.
pub fn Row.percent(self, column: Str) -> Percent {
  cell = @text(column)
  if cell.is_empty() { return 0 }

  digits = cell.trim_suffix("%")
  if is_plain_number(digits)
      and Hundredths.read(digits) is some(number)
      and Percent.of(number) is some(percent) {
    return percent
  }

  fail @mistake("{column} is \"{cell}\", but has to be from 0 to 100, with at most two decimals")
}
