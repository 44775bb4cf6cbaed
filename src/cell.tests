fn cell_with(written: Str) -> Cell { Cell.new("x", written) }

test "every amount reads back" (amount: Amount) {
  expect cell_with(amount.text()).amount() == amount
}

test "an amount that could be misread is refused" {
  cell = each("", "-1", "+1", "1.500", "1.005", "1,200", "1e3", "$5", "1.", ".5", "1.2.3", "none")
  expect cell_with(cell).amount() fails Refusal { .. }
}

test "an amount can be a trillion, and no more" {
  expect cell_with("1000000000000").amount() == max_amount
  expect cell_with(each("1000000000000.01", "99999999999999999999999")).amount() fails Refusal {
    message: "x is over 1,000,000,000,000.00",
  }
}

test "a blank cell differs from a zero" {
  expect cell_with("").optional_amount() is none
  expect cell_with("0").optional_amount() == some(0)
}

test "a percentage is from 0 to 100" {
  expect cell_with("").percent() == 0
  expect cell_with("12.5%").percent() == 12.5
  expect cell_with("100").percent() == 100
  expect cell_with(each("100.01", "-1", "%", "33.333")).percent() fails Refusal { .. }
}

fn refusal_of_percent(cell: Str) -> Refusal? {
  _ = cell_with(cell).percent() catch refusal { return refusal }
  none
}

test "a percentage between 0 and 1 needs its sign" {
  cell = each("0.01", "0.2", "0.20", "00.5", "0.99", "0.125", "0.001", ".2")
  message = "x is \"{cell}\", which may be a fraction, so write the percentage with a % sign"
  expect refusal_of_percent(cell) == Refusal { message }
}

test "no other bad percentage is told to add a sign" {
  cell = each("0.125%", "0.2%%", "0.2 %", "%0.2", "-0.2", "0.000", "1.125", "0.", "100.01")
  message = "x is \"{cell}\", but has to be from 0 to 100, with at most two decimals"
  expect refusal_of_percent(cell) == Refusal { message }
}

// Reads a number a character at a time, as README.md and NOTES.md describe it.
fn plain_hundredths(cell: Str) -> Int? {
  var value = 0, next_worth: Int? = none
  for at, byte in cell.bytes {
    if byte == '.' and next_worth is none and 0 < at < cell.size - 1 {
      next_worth = 10
      continue
    }

    digit = Int(try byte.to_digit(10))
    match next_worth {
      none => value = value * 10 + digit * 100
      some(0) => return none
      some(worth) => (value, next_worth) = (value + digit * worth, worth / 10)
    }
  }

  value
}

fn percent_in(cell: Str) -> Int? {
  some(cell_with(cell).percent().units) catch Refusal { .. } { none }
}

test "every short cell is read as the number that it spells, or else refused" {
  var cells: List<Text> = [""]
  for _ in 0..5 {
    cells = cells.flat_map(cell => "019.,-e".char_list().map(next => "{cell}{next}"))
    for cell in cells {
      expected = plain_hundredths(cell)
      amount: Int? = some(cell_with(cell).amount().units) catch Refusal { .. } { none }
      expect amount == expected
      expect percent_in("{cell}%") == if expected is some(0..=100_00) { expected } else { none }
      expect percent_in(cell) == if expected is some(0 | 1_00..=100_00) { expected } else { none }
    }
  }
}
