fn rows(file: [u8], columns: [Str]) -> List<Row> {
  var found = List<Row>()
  each_row(file, columns, row => found.push(row))
  found
}

fn mistake_in(file: [u8]) -> Mistake? {
  _ = rows(file, ["name"]) catch mistake { return mistake }
  none
}

test "a spreadsheet's export is read as it comes" {
  found = rows("\u{feff}Notes, NAME \r\n\"a\r\nb\",\" Smith, Jones \"\r\n,\r\nc,Lee\r\n", ["name"])
  expect found.map(row => row.cell("name").text) == ["Smith, Jones", "Lee"]
  expect found.map(row => row.line) == [2, 5]
}

test "a missing column, a repeated one and a ragged row are mistakes" {
  expect rows("nmae\n", ["name"]) fails Mistake { line: 1, message: "there's no column named name" }
  expect rows("", ["name"]) fails Mistake { line: 1, .. }
  expect rows("name,Name\n", ["name"]) fails Mistake { line: 1, .. }
  expect rows("name,cost\na,1\nb,1,200\n", ["name"]) fails Mistake { line: 3, .. }
}

test "ignored columns may have the same heading" {
  expect mistake_in(each("name,notes,notes\na,b,c\n", "name, , \na,,\n")) is none
}

const headings: [Str] = ["name", " NAME", "notes", "Notes", "", " "]

test "a file is read exactly when its column is there once and its rows are whole" {
  chosen: List<Str> = [each(headings), each(headings), each(headings)]
  cells = List.filled_by(each(2..=4), at => "cell {at}")
  file = "{chosen.join(",")}\n{cells.join(",")}\n"

  match [0, 1, 2].filter(at => chosen[at] is "name" | " NAME") {
    [at] if cells.size == 3 => expect rows(file, ["name"])[0].cell("name").text == cells[at]
    [_] => expect mistake_in(file)?.line == 2
    else => expect mistake_in(file)?.line == 1
  }
}

test "a byte that isn't UTF-8 is reported with its line, wherever it is" {
  // Each # stands for the byte E9.
  (text, line) = each(
    ("nam#\na\n", 1),
    ("name\né\n#\n#\n", 3),
    ("\u{feff}name\r\n\r\na\r\nb#", 4),
    ("name,notes\n\"a\nb#\",\n", 3),
    ("name,ignored\na,#\n", 2),
  )

  message = "this isn't UTF-8 text, so save the file as CSV in UTF-8"
  expect mistake_in(text.bytes.replace("#", [0xe9])) == Mistake { line, message }
}

// What may stand for a cell that was typed by hand.
table Typed | text: Str {
  word      | "a"
  ditto     | "\""
  opened    | "\"a"
  closed    | "a\""
  quoted    | "\"a\""
}

test "no one-line row is ever lost in another, wherever quotation marks are typed" (
  marks: [(u8, u8, Typed); 2],
  ends_in_cr_lf: Bool,
) {
  // The headings can run on too.
  var lines = List.filled_by(4, at => ["notes", if at == 0 { "name" } else { "a" }, "more"])
  for (line, column, typed) in marks { lines[line % 4][2 * (column % 2)] = typed.text }
  file = lines.map(cells => cells.join(",")).join(if ends_in_cr_lf { "\r\n" } else { "\n" })

  // Headings that leave no rows at all are refused by the catalog.
  loaded = rows(file, ["name"]) catch _ { return }
  expect loaded.is_empty() or loaded.map(row => row.line) == [2, 3, 4]
}

const run_on_message = "this row runs on into another, so check its quotation marks"

test "a row of several lines is refused exactly when its first and last each have a row's commas" {
  (first, last) = (each(0..4), each(0..4))
  between = each("\n", "\r\n", "\n\n", "\n,,,\n")
  at = each(0..3)
  var cells: List<Text> = ["a", "b", "c"]
  cells[at] = "\"x{",".repeat(first)}{between}{",".repeat(last)}y\""
  file = "name,notes,more\n\"1\n2\",b,c\n\n{cells.join(",")}\nz,,"

  if at + first >= 2 and last + (2 - at) >= 2 {
    expect mistake_in(file) == Mistake { line: 5, message: run_on_message }
  } else {
    expect rows(file, ["name"]).size == 3
  }
}

test "a line that looks blank is skipped as an empty one is" {
  blank = each("", " ", "\t\u{a0}", "\u{200b}", " \u{feff}\u{ad}")
  found = rows("{blank}\nname,notes\n{blank}\r\na,b\n{blank}", ["name"])
  expect found.map(row => (row.line, row.cell("name").text)) == [(4, "a")]
}

// A panic fails this test.
test "any short file is read, or else refused at one of its lines" {
  var files: List<Text> = [each("", "name,notes\n")]
  for _ in 0..6 {
    files = files.flat_map(file => "a,\"\n\r\u{feff}".char_list().map(next => "{file}{next}"))
    for file in files {
      if mistake_in(file) is some(mistake) { expect 1 <= mistake.line <= 1 + file.count("\n") }
    }
  }
}
