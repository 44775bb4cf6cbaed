// Trying a policy with or without a claim's coverage, at 80 by 24.
import ./driver { Program, after, down, end, escape, home, up }
import ./samples { catalog_of, claim_rows }

expect switched(["b", "y"], "x", loaded: ["a", "b"]) == ["b", "y", "x"]
expect switched(["b", "y", "x"], "a", loaded: ["a", "b"]) == ["a", "b", "y", "x"]
expect switched(["a", "z", "y", "x"], "z", loaded: ["a", "b"]) == ["a", "y", "x"]

// True if the open policy has this rank among the sample's nine, and this yearly cost.
fn Program.stands(self, rank: Int, cost: Str) -> Bool {
  @text.contains("\nRank {rank} of 9: ") and @text.contains("\nYearly cost {cost} ")
}

fn Program.is_trying(self) -> Bool { @text.contains("Trying other terms") }

// Accident Only is second, and so is Ear infection.
const gain_illness = "{down}\r{down}t"

test "a gained coverage takes a policy from second to first, until the trial ends" {
  expect after("{down}\r").stands(2, "831.75")

  var program = after(gain_illness)
  expect program.top() == "Trying other terms for: Accident Only (Burrow)"
  expect program.shows("Rank 1 of 9: 95.15 less than Everyday (Northpaw)\nCovers accident, illness")
  expect program.stands(1, "536.00")
  expect program.selection == "Ear infection illness 185.50 85.50 100.00"
  expect program.shows("Upset stomach illness 310.25 210.25 100.00")

  program.press(each("t", "u"))
  expect program.drawn() == after("{down}\r{down}").drawn()
}

test "a gained coverage counts on every screen, and in every year" {
  charted = after("{gain_illness}\r")
  expect charted.text.contains("Wins at 30 of these 51 sizes\nSteps of 100.00 in Ear infection")
  expect charted.shows("0.00 2,900.00 Accident Only (Burrow)")

  outlook = after("{gain_illness}w")
  expect outlook.shows("Premium 96.00 at most 191.14")
  expect outlook.shows("Long illness 2,476.00 6 +1,516.00")

  expect after("{gain_illness}{escape}").shows("Accident Only (Burrow) covers accident, illness")
}

test "coverages add up, and any claim that needs one ends just that trial" {
  var program = after("{gain_illness}{up}t")
  expect program.shows("Covers accident, illness, wellness") and program.stands(1, "496.00")
  program.press("{end}t")
  expect program.shows("Covers accident, wellness") and program.stands(2, "791.75")
  program.press("{home}t")
  expect program.stands(2, "831.75") and not program.is_trying()
}

test "a lost coverage comes back in its loaded place" {
  var program = after("\r{down}{down}t")
  expect program.shows("Covers illness, dental, wellness") and program.stands(7, "967.15")
  expect program.text.contains("\nNot covered 420.00 ")
  program.press("t")
  expect program.shows("Covers accident, illness, dental, wellness")
  expect program.stands(1, "631.15") and not program.is_trying()
}

test "a gained coverage is under the policy's terms, and adds up with a tried one" {
  var program = after("{down.repeat(5)}\rt")
  expect program.stands(2, "831.15") and program.selection == "Checkup wellness 140.00 0.00 140.00"
  expect program.shows("Customer pays: 140.00 deductible")
  expect program.shows("Ear infection illness 185.50 60.40 125.10")

  program.press("w\r219.99\r{escape}")
  expect program.stands(1, "631.14")
  program.press("t")
  expect program.stands(2, "743.14")
  expect program.top() == "Trying other terms for: Classic (Tailwind)"
  program.press("tu")
  expect program.stands(6, "943.15") and program.shows("Covers accident, illness, dental")
}

test "t does nothing in a year without claims, and isn't in the hints" {
  keys = "y{end}\r{home}{down.repeat(each(0..9))}\r"
  expect after("{keys}t").drawn() == after(keys).drawn()
  expect after(keys).shows("w to win y year escape back q quit")
}

test "t does nothing on the other screens, or in a picker" {
  keys = each("", "w", "\r\r", "\ry")
  expect after("{keys}t").drawn() == after(keys).drawn()
}

test "u and w do nothing in a picker" {
  var program = after("\rt{escape}{each("f", "y")}")
  before = program.drawn()
  program.press(each("u", "w"))
  expect program.drawn() == before

  program.press(escape)
  expect program.top() == "Trying other terms for: Everyday (Northpaw)"
  expect program.selection == "1 Everyday Northpaw 420.00 323.15 743.15 cheapest"
}

test "the warnings go by the files alone" {
  claims = "{claim_rows}Typical year,Boarding,kennel,90\n"
  var program = after("{down.repeat(6)}\r{end}", catalog_of(claims: claims))
  expect program.stands(7, "1,050.00")
  program.press("t")
  expect program.stands(4, "960.00") and program.shows("No loaded policy covers: kennel")
}

test "80 columns show every key, and which way t switches" {
  (keys, hint) = each(("", "drop"), (up, "add"))
  expect after("{gain_illness}{keys}")
    .shows("enter vary t {hint} cover w to win y year escape back u undo trials q quit")
}

test "a policy can lose its last coverage" {
  var program = after("{down}\r{down}{down}t")
  expect program.shows("Covers nothing") and program.stands(8, "1,151.75")
  program.press(escape)
  expect program.shows("Accident Only (Burrow) covers nothing")
}

test "the selected claim stays in view when a trial leaves fewer rows for a long year" {
  claims = "{claim_rows}{"Typical year,,illness,1\n".repeat(30)}Typical year,Last,dental,9"
  var program = after("\r{end}", catalog_of(claims: claims))
  program.press("t")
  expect program.selection.starts_with("Last dental 9.00 0.00 9.00")
}

// Everyday, Complete and Premier have it, and Checkup needs it.
const must_cover_wellness = "f{end} \r"

test "a policy that loses a ticked coverage stays open, with no rank, until it has it again" {
  open_complete = "{must_cover_wellness}{down}\r"
  var program = after("{open_complete}t")
  expect program.top() == "Trying other terms for: Complete (Burrow)"
  expect program.shows("Must cover: wellness") and program.shows("Yearly cost 1,014.58")
  expect program.shows("""
    Not ranked, since the filter needs wellness
    Covers accident, illness, dental
    """)
  expect program.selection == "Checkup wellness 140.00 0.00 140.00"
  expect program.shows("t add cover y year escape back u undo trials q quit")
  expect after("{open_complete}t{each("w", "\r", "y{end}\ry{home}\r")}").drawn() == program.drawn()

  program.press(each("t", "u"))
  expect program.drawn() == after(open_complete).drawn()
}

test "the filter goes by the tried coverages" {
  lost = after("{must_cover_wellness}{down}\rt{escape}")
  expect lost.text.contains("2 of 9 policies") and lost.selection.starts_with("1 Everyday")

  gained = after("{down}\rt{escape}{must_cover_wellness}")
  expect gained.text.contains("4 of 9 policies") and gained.selection.starts_with("2 Accident Only")
}

test "u never swaps the open policy for another, if it was listed by a trial" {
  listed = "{down}\rt{escape}{must_cover_wellness}"
  program = after("{listed}\r{each("", "w")}u")
  expect program.shows("Not ranked, since the filter needs wellness\nCovers accident")
  expect program.text.contains("Accident Only (Burrow)") and program.shows("Yearly cost 831.75")
  expect not program.is_trying()

  expect after("{listed}{each("", "w")}u").drawn() == after(must_cover_wellness).drawn()
}

fn fire_or_flood() -> Catalog { catalog_of("A,,1,fire,,,,,\nB,,2,flood,,,,,", "Y,,fire,5") }

test "what it takes to win closes if u takes away the last rival" {
  from = each("", "\r")
  var program = after("{down}\rt{escape}f \r{home}{from}w", fire_or_flood())
  expect program.text.contains("What it takes for A to win")
  program.press("u")
  expect program.drawn() == after("f \r{from}", fire_or_flood()).drawn()
}

test "the only listed policy can lose the ticked coverage, which can then be unticked" {
  var program = after("f \r\rt", fire_or_flood())
  expect program.shows("Not ranked, since the filter needs fire\nCovers nothing")
  program.press(escape)
  expect program.text.contains("0 of 2 policies") and not program.text.contains("No loaded policy")
  program.press("f \r")
  expect program.selection == "1 A 1.00 5.00 6.00 cheapest"
}
