// These tests run the real main on a fake terminal. Time is simulated, so waiting takes no time.
import sockets { FakeSignals }
import system { FakeDisk, FakeEnv, FakeLog, FakeStdin, FakeStdout }
import unix { FakeTerminal }
import ./samples

fn disk_with_samples() -> FakeDisk {
  var disk = FakeDisk.new()
  disk.files["policies.csv"] = copy samples.policies_csv.bytes
  disk.files["claims.csv"] = copy samples.claims_csv.bytes
  disk
}

with Env = FakeEnv { arguments: ["policies.csv", "claims.csv"] },
  Fs, Disk = disk_with_samples(),
  Log = FakeLog.new(),
  Signals = FakeSignals.new(),
  Stdin = FakeStdin { input: [], stays_open: true },
  Stdout, Console = FakeStdout.new(),
  Terminal = FakeTerminal.new()

test "q quits, and the terminal is put back" {
  // If the q were lost, the program would rightly keep running.
  run_as_written()
  Stdin.after(2s, "q")
  expect main() == 0 and Terminal.mode is :normal
  expect Stdout.out.contains("Everyday")
}

test "Escape and a key that arrives with it are two keys" {
  run_as_written()
  Stdin.after(1s, "\r")
  Stdin.after(2s, "\x1by")
  Stdin.after(3s, "\x1bq")
  Stdin.after(9s, "\x03")  // This ends the test if the q is lost.
  expect main() == 0 and Stdout.out.contains("Sample year")
}

test "Ctrl-C isn't a success" {
  run_as_written()
  Stdin.after(1s, "\x03")
  expect main() == 130
}

test "the terminal is put back after SIGTERM" {
  run_as_written()  // If the signal were lost, the program would rightly keep running.
  Signals.after(1s, :term)
  _ = main()
  expect Terminal.mode is :normal and Signals.exit_signal == :term
}

test "it says so if there's no terminal" {
  Terminal.attached = false
  expect main() == 1 and Log.lines.any(line => line.contains("can't use the terminal"))
}

test "a mistake names its file and line" {
  run_as_written()
  Fs.files["claims.csv"] = copy "year,description,coverage,amount\nY,,fire,\n".bytes
  expect main() == 1 and Log.lines == ["policy-wins: claims.csv, line 2: amount is blank"]
}

test "if both files have a mistake, only the policies' is reported" {
  run_as_written()
  Fs.files["policies.csv"] = samples.policies_csv.bytes.replace("Tailwind,960", "Tailwind,")
  Fs.files["claims.csv"] = samples.claims_csv.bytes.replace("wellness,140", "wellness,")
  expect main() == 1 and Log.lines == ["policy-wins: policies.csv, line 10: premium is blank"]
}

test "an é from an older spreadsheet is reported with its file and line" {
  run_as_written()
  (name, sample, word, line) = each(
    ("policies.csv", samples.policies_csv, "Premier", 10),
    ("claims.csv", samples.claims_csv, "Cut paw", 4),
  )

  Fs.files[name] = sample.bytes.replace(word, concat(["Caf", [0xe9]]))
  message = "this isn't UTF-8 text, so save the file as CSV in UTF-8"
  expect main() == 1 and Log.lines == ["policy-wins: {name}, line {line}: {message}"]
}

test "a percentage that's written as a fraction stops the program" {
  run_as_written()
  share = each("0.2", "0.99")
  Fs.files["policies.csv"] =
    concat([samples.policies_csv.lines()[0], "\nA,,100,illness,,,{share},,"])
  Fs.files["claims.csv"] = concat([samples.claims_csv.lines()[0], "\nY,,illness,1000"])
  advice = "which may be a fraction, so write the percentage with a % sign"
  expect main() == 1
  expect Log.lines
    == ["policy-wins: policies.csv, line 2: customer_percent is \"{share}\", {advice}"]
}

test "a file of claims isn't taken for the policies" {
  run_as_written()
  Fs.files["policies.csv"] = copy samples.claims_csv.bytes
  expect main() == 1
  expect Log.lines == ["policy-wins: policies.csv, line 1: there's no column named policy"]
}

test "a missing file is named" {
  run_as_written()
  Env.arguments = ["policies.csv", "gone.csv"]
  expect main() == 1 and Log.lines == ["policy-wins: gone.csv: no such file or folder"]
}

// Runs the program with one of the sample's files replaced, and expects it to refuse that.
fn expect_refusal(name: Str, file: Str, mistake: Str) {
  run_as_written()
  Fs.files[name] = copy file.bytes
  Stdin.after(1s, "q")  // This ends the test if the file loads.
  expect main() == 1 and Log.lines == ["policy-wins: {name}, {mistake}"]
}

const runs_on = "this row runs on into another, so check its quotation marks"

test "ditto marks for the insurer don't swallow a policy" {
  file = samples.policies_csv
    .replace("Essential,Burrow", `Essential,"`)
    .replace("Complete,Burrow", `Complete,"`)
  expect_refusal("policies.csv", file, "line 3: {runs_on}")
}

test "ditto marks in an ignored column don't swallow a policy" {
  lines = samples.policies_csv.lines().map(line => match line.cut(',').0 {
    "policy" => "{line},notes"
    "Safety Net" | "Everyday" => "{line},\""
    else => "{line},"
  })

  expect_refusal("policies.csv", lines.join("\n"), "line 7: {runs_on}")
}

test "ditto marks for the description or the year don't swallow a claim" {
  (first, second) = each((`Typical year,"`, `Typical year,"`), (`",Ear infection`, `",Cut paw`))
  file = samples.claims_csv
    .replace("Typical year,Ear infection", first)
    .replace("Typical year,Cut paw", second)
  expect_refusal("claims.csv", file, "line 3: {runs_on}")
}

test "a needed cell that only looks filled is refused as blank" {
  (was, now, mistake) = each(
    ("Typical year,Cut paw", "\u{200b},Cut paw", "line 4: year is blank"),
    ("Cut paw,accident", "Cut paw,\u{200b}", "line 4: coverage is blank"),
    ("96,accident", "96,\u{200b}", "line 2: covers is blank"),
    ("Accident Only", "\u{200b}", "line 2: policy is blank"),
  )

  if samples.claims_csv.contains(was) {
    expect_refusal("claims.csv", samples.claims_csv.replace(was, now), mistake)
  } else {
    expect_refusal("policies.csv", samples.policies_csv.replace(was, now), mistake)
  }
}
