fn row_with(cell: Str) -> Row { Row { line: 2, cells: Map.of_pairs([("x", "{cell}")]) } }

fn rows(file: [u8], columns: [Str]) -> List<Row> {
  var found = List<Row>()
  each_row(file, columns, row => found.push(row))
  found
}

fn mistake_in(file: [u8]) -> Mistake? {
  _ = rows(file, ["name"]) catch mistake { return mistake }
  none
}

test "a spreadsheet's export is read as it comes" {
  found = rows("\u{feff}Notes, NAME \r\n\"a\r\nb\",\" Smith, Jones \"\r\n,\r\nc,Lee\r\n", ["name"])
  expect found.map(row => row.text("name")) == ["Smith, Jones", "Lee"]
  expect found.map(row => row.line) == [2, 5]
}

test "a missing column, a repeated one and a ragged row are mistakes" {
  expect rows("nmae\n", ["name"]) fails Mistake { line: 1, message: "there's no column named name" }
  expect rows("", ["name"]) fails Mistake { line: 1, .. }
  expect rows("name,Name\n", ["name"]) fails Mistake { line: 1, .. }
  expect rows("name,cost\na,1\nb,1,200\n", ["name"]) fails Mistake { line: 3, .. }
}

test "ignored columns may have the same heading" {
  expect mistake_in(each("name,notes,notes\na,b,c\n", "name, , \na,,\n")) is none
}

const headings: [Str] = ["name", " NAME", "notes", "Notes", "", " "]

test "a file is read exactly when its column is there once and its rows are whole" {
  chosen: List<Str> = [each(headings), each(headings), each(headings)]
  cells = List.filled_by(each(2..=4), at => "cell {at}")
  file = "{chosen.join(",")}\n{cells.join(",")}\n"

  match [0, 1, 2].filter(at => chosen[at] is "name" | " NAME") {
    [at] if cells.size == 3 => expect rows(file, ["name"])[0].text("name") == cells[at]
    [_] => expect mistake_in(file)?.line == 2
    else => expect mistake_in(file)?.line == 1
  }
}

test "a byte that isn't UTF-8 is reported with its line, wherever it is" {
  // Each # stands for the byte E9.
  (text, line) = each(
    ("nam#\na\n", 1),
    ("name\né\n#\n#\n", 3),
    ("\u{feff}name\r\n\r\na\r\nb#", 4),
    ("name,notes\n\"a\nb#\",\n", 3),
    ("name,ignored\na,#\n", 2),
  )

  message = "this isn't UTF-8 text, so save the file as CSV in UTF-8"
  expect mistake_in(text.bytes.replace("#", [0xe9])) == Mistake { line, message }
}

test "every amount reads back" (amount: Amount) {
  expect row_with(amount.text()).amount("x") == amount
}

test "an amount that could be misread is refused" {
  cell = each("", "-1", "+1", "1.500", "1.005", "1,200", "1e3", "$5", "1.", ".5", "1.2.3", "none")
  expect row_with(cell).amount("x") fails Mistake { line: 2, .. }
}

test "an amount can be a trillion, and no more" {
  expect row_with("1000000000000").amount("x") == max_amount
  expect row_with(each("1000000000000.01", "99999999999999999999999")).amount("x") fails Mistake {
    line: 2,
    message: "x is over 1,000,000,000,000.00",
  }
}

test "a blank cell differs from a zero" {
  expect row_with("").optional_amount("x") is none
  expect row_with("0").optional_amount("x") == some(0)
}

test "a percentage is from 0 to 100" {
  expect row_with("").percent("x") == 0
  expect row_with("12.5%").percent("x") == 12.5
  expect row_with("100").percent("x") == 100
  expect row_with(each("100.01", "-1", "%", "33.333")).percent("x") fails Mistake { line: 2, .. }
}

fn mistake_in_percent(cell: Str) -> Mistake? {
  _ = row_with(cell).percent("x") catch mistake { return mistake }
  none
}

test "a percentage between 0 and 1 needs its sign" {
  cell = each("0.01", "0.2", "0.20", "00.5", "0.99", "0.125", "0.001", ".2")
  message = "x is \"{cell}\", which may be a fraction, so write the percentage with a % sign"
  expect mistake_in_percent(cell) == Mistake { line: 2, message }
}

test "no other bad percentage is told to add a sign" {
  cell = each("0.125%", "0.2%%", "0.2 %", "%0.2", "-0.2", "0.000", "1.125", "0.", "100.01")
  message = "x is \"{cell}\", but has to be from 0 to 100, with at most two decimals"
  expect mistake_in_percent(cell) == Mistake { line: 2, message }
}

// Reads a number a character at a time, as README.md and NOTES.md describe it.
fn plain_hundredths(cell: Str) -> Int? {
  var value = 0, next_worth: Int? = none
  for at, byte in cell.bytes {
    if byte == '.' and next_worth is none and 0 < at < cell.size - 1 {
      next_worth = 10
      continue
    }

    digit = Int(try byte.to_digit(10))
    match next_worth {
      none => value = value * 10 + digit * 100
      some(0) => return none
      some(worth) => (value, next_worth) = (value + digit * worth, worth / 10)
    }
  }

  value
}

fn percent_in(cell: Str) -> Int? {
  some(row_with(cell).percent("x").units) catch Mistake { line: 2, .. } { none }
}

test "every short cell is read as the number that it spells, or else refused" {
  var cells: List<Text> = [""]
  for _ in 0..5 {
    cells = cells.flat_map(cell => "019.,-e".char_list().map(next => "{cell}{next}"))
    for cell in cells {
      expected = plain_hundredths(cell)
      amount: Int? = some(row_with(cell).amount("x").units) catch Mistake { line: 2, .. } { none }
      expect amount == expected
      expect percent_in("{cell}%") == if expected is some(0..=100_00) { expected } else { none }
      expect percent_in(cell) == if expected is some(0 | 1_00..=100_00) { expected } else { none }
    }
  }
}

// What may stand for a cell that was typed by hand.
table Typed | text: Str {
  word      | "a"
  ditto     | "\""
  opened    | "\"a"
  closed    | "a\""
  quoted    | "\"a\""
}

test "no one-line row is ever lost in another, wherever quotation marks are typed" (
  marks: [(u8, u8, Typed); 2],
  ends_in_cr_lf: Bool,
) {
  // The headings can run on too.
  var lines = List.filled_by(4, at => ["notes", if at == 0 { "name" } else { "a" }, "more"])
  for (line, column, typed) in marks { lines[line % 4][2 * (column % 2)] = typed.text }
  file = lines.map(cells => cells.join(",")).join(if ends_in_cr_lf { "\r\n" } else { "\n" })

  // Headings that leave no rows at all are refused by the catalog.
  loaded = rows(file, ["name"]) catch _ { return }
  expect loaded.is_empty() or loaded.map(row => row.line) == [2, 3, 4]
}

const run_on_message = "this row runs on into another, so check its quotation marks"

test "a row of several lines is refused exactly when its first and last each have a row's commas" {
  (first, last) = (each(0..4), each(0..4))
  between = each("\n", "\r\n", "\n\n", "\n,,,\n")
  at = each(0..3)
  var cells: List<Text> = ["a", "b", "c"]
  cells[at] = "\"x{",".repeat(first)}{between}{",".repeat(last)}y\""
  file = "name,notes,more\n\"1\n2\",b,c\n\n{cells.join(",")}\nz,,"

  if at + first >= 2 and last + (2 - at) >= 2 {
    expect mistake_in(file) == Mistake { line: 5, message: run_on_message }
  } else {
    expect rows(file, ["name"]).size == 3
  }
}

test "a line that looks blank is skipped as an empty one is" {
  blank = each("", " ", "\t\u{a0}", "\u{200b}", " \u{feff}\u{ad}")
  found = rows("{blank}\nname,notes\n{blank}\r\na,b\n{blank}", ["name"])
  expect found.map(row => (row.line, "{row.text("name")}")) == [(4, "a")]
}

// A panic fails this test.
test "any short file is read, or else refused at one of its lines" {
  var files: List<Text> = [each("", "name,notes\n")]
  for _ in 0..6 {
    files = files.flat_map(file => "a,\"\n\r\u{feff}".char_list().map(next => "{file}{next}"))
    for file in files {
      if mistake_in(file) is some(mistake) { expect 1 <= mistake.line <= 1 + file.count("\n") }
    }
  }
}
