// Types into the built program, PROGRAM, on a terminal of its own, and checks what it draws.
//
// It makes four visits with 2,000 policies, to see that the slow keys work at that size: two to a
// chart, one to what it takes, and one that switches a coverage. Each looks for just a phrase after
// its keys. To test a whole screen, use src/driver.tests.
import exec
import io
import net
import settings
import tasks
import extra/tui

// Plays the program's output on `screen`, which is a terminal emulator, until that shows `text`.
fn wait_for(terminal: net.Conn, edit screen: tui.Pane, text: Str) {
  while not screen.frame(0).text().contains(text) {
    output = tasks.limit_waits(10s, () => terminal.next()) catch _ { none }
    _ = screen.push(output else panic("it didn't show {text}, but {screen.frame(0).text()}"))
  }
}

// Writes far more than a team would load. Each policy costs 1 more than the one before it.
fn write_files(covers: Str, coverage: Str, claim_count: Size, year_count: Size = 1) {
  var policies = "policy,insurer,premium,covers,claim_deductible,yearly_deductible,"
  policies.add("customer_percent,claim_limit,yearly_limit\n")
  for n in 1..=2000 { policies.add("Plan {n},Acme,{n},{covers},,500,10,,\n") }
  io.save("policies.csv", policies)

  years = List.filled_by(year_count, n => "Smoky {n},Toaster,{coverage},100\n".repeat(claim_count))
  io.save("claims.csv", "year,description,coverage,amount\n{years.join("")}")
}

// Runs the program, and waits for a text after each group of keys.
fn visit(steps: [(Str, Str)]) {
  program = settings.program("PROGRAM") else panic("PROGRAM isn't set")
  options = exec.Start {
    input: :terminal,
    output: :terminal,
    rows: 24,
    columns: 80,
    input_permit: exec.any_input(),
  }

  :started(child) =
    exec.start("{program} policies.csv claims.csv", options) else panic("it didn't start")
  terminal = Exec.stream(child, :input) else panic("it has no terminal")
  var screen = tui.Pane.new(80, 24, 0)
  wait_for(terminal, edit screen, "2,000 of 2,000 policies")
  for (keys, text) in steps {
    terminal.add(keys.bytes)
    wait_for(terminal, edit screen, text)
  }

  terminal.add("q".bytes)

  // Read to the end, since it can't end while the terminal's buffer is full.
  while tasks.limit_waits(10s, () => terminal.next()) is not none {}
  if not exec.wait_for_end(child) is :exited(0) { panic("it didn't end cleanly") }
}

fn main() {
  write_files("theft;fire", "fire", 200)
  visit([
    ("\x1b[B\r", "Rank 2 of 2000: 1.00 more than Plan 1 (Acme)"),
    ("\r", "At 100.00: costs 2,452.00, rank 2"),
  ])

  // Plan 1 always wins, so every rival has to be priced at every size of every candidate step.
  write_files(List.filled_by(12, n => "peril {10 + n}").join(";"), "peril 21", 50)
  visit([("\r", "Rank 1 of 2000"), ("\r", "Wins at 51 of these 51 sizes")])

  write_files("theft;fire", "fire", 50, year_count: 20)
  visit([("w", "at most 1.99"), ("\r2001\r", "+1,999.00")])
  visit([("\rt", "Rank 2000 of 2000: 4,049.00 more than Plan 2"), ("t", "Rank 1 of 2000")])
}
