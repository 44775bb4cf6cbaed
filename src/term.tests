import ./catalog { BadPolicies }
import ./samples { catalog_of }

test "a typed value is read, or refused, just as its cell in the file is" {
  chosen = each(Term.all)
  typed = each(
    "",
    " ",
    "0",
    "12.5",
    "\u{a0}100 ",
    "0.2",
    "0.2%",
    "20%",
    "101",
    "1.500",
    "q",
    "-1",
    "1000000000000",
    "1000000000000.01",
  )

  cells = Term.all.map(other => if other == chosen { "{typed}" } else { "7" })
  row = "A,,{cells[0]},fire,{cells[1..].join(",")}"
  loaded = catalog_of(row) catch BadPolicies(bad) {
    _ = chosen.read_typed(typed) catch refusal {
      expect refusal.message == bad.mistake.message
      return
    }

    panic("only the file refused it")
  }

  expect chosen.read_typed(typed) == chosen.value_in(loaded.policies[0])
}
