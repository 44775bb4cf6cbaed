// Reads the text or the number in one cell, whether it's from a file or was typed into a field.
import unicode
import ./money { Amount, Hundredths, Money, Percent, max_amount }
import ./naming { looks_blank }

// Why a value can't be used. It has no line, since a typed value has none.
pub data Refusal { message: Text }

// `text` has no spaces around it, and is empty if the cell looks blank.
pub type Cell { pub readonly column: Text, pub readonly text: Text }

pub fn Cell.new(column: Str, written: Str) -> Cell {
  Cell { column, text: if looks_blank(written) { "" } else { unicode.trim(written) } }
}

pub fn Cell.is_blank(self) -> Bool { @text.is_empty() }

fn Cell.refusal(self, problem: Str) -> Refusal { Refusal { message: "{@column} is {problem}" } }

pub fn Cell.filled_text(self) -> Str {
  if @is_blank() { fail @refusal("blank") }
  @text
}

pub fn Cell.amount(self) -> Amount {
  if not is_plain_number(@filled_text()) {
    fail @refusal("\"{@text}\", but has to be an amount such as 1200 or 1200.50")
  }

  if Money.read(@text) is some(number) and Amount.of(number) is some(amount) { return amount }
  fail @refusal("over {max_amount.text().with_commas()}")
}

pub fn Cell.optional_amount(self) -> Amount? {
  if @is_blank() { none } else { @amount() }
}

// A blank cell is 0. The % sign is needed only between 0 and 1, since a spreadsheet may export 20%
// as 0.2.
pub fn Cell.percent(self) -> Percent {
  claim if succeeds { result == 0 or result >= 1 or @text.ends_with("%") }

  if @is_blank() { return 0 }

  digits = @text.trim_suffix("%")
  if is_plain_number(digits)
      and Hundredths.read(digits) is some(number)
      and Percent.of(number) is some(percent)
      and (@text.ends_with("%") or not (0 < percent < 1)) {
    return percent
  }

  if is_fraction(@text) {
    fail @refusal("\"{@text}\", which may be a fraction, so write the percentage with a % sign")
  }

  fail @refusal("\"{@text}\", but has to be from 0 to 100, with at most two decimals")
}

// Accepts only digits, with up to two after a point. Where thousands are marked with a point, 1.500
// means 1500, so it mustn't be read as 1.50.
fn is_plain_number(text: Str) -> Bool {
  (whole, fraction) = text.cut('.')
  is_digits(whole) and (fraction is none or fraction is some(d) and d.size <= 2 and is_digits(d))
}

fn is_digits(text: Str) -> Bool {
  not text.is_empty() and text.bytes.all(byte => byte.is_digit())
}

// True of a bare number between 0 and 1 with any number of decimals, such as 0.125 for 12.5%.
fn is_fraction(text: Str) -> Bool {
  (whole, some(decimals)) = text.cut('.') else return false
  whole.bytes.all(byte => byte == '0')
    and is_digits(decimals)
    and decimals.bytes.any(byte => byte != '0')
}
