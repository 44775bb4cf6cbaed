// What holds on every screen, and a visit to them all.
import ./driver { Program, after, down, escape }
import ./samples { catalog_of }

test "the example in README.md runs as shown" {
  var program = after("")
  expect program.top().starts_with("Typical year")
  expect program.selection == "1 Everyday Northpaw 420.00 211.15 631.15 cheapest"

  program.press("\r\r")
  expect program.text.contains("in Checkup")
  expect program.shows("0.00 1,600.00 Everyday (Northpaw)\n1,650.00 2,500.00 Premier (Tailwind)")

  program.press("{escape}{escape}{down.repeat(7)}w")
  expect program.text.contains("What it takes for Essential")
  expect program.shows("Typical year 1,028.73 8 +397.58") and program.text.count("not alone") == 6

  program.press("{down}{down}\r100\r")
  expect program.shows("Typical year 748.73 2 +117.58")
  expect program.shows("Premium 264.00 at most 146.41")

  program.press("u")
  expect program.shows("Typical year 1,028.73 8 +397.58")
  program.press("q")
  expect program.session.has_quit()
}

// Sends one of the keys or clicks that the last frame listens for, other than q.
fn Program.send_choice(edit self, choice: u8) {
  events = @session.active_events().filter(event => event is not :key(:char('q'), _))
  @send(events[choice % events.size])
}

test "q quits from wherever the other keys lead" (choices: [u8; 12]) {
  var program = after("")
  for choice in choices {
    expect not program.session.has_quit()
    program.send_choice(choice)
  }

  // In a field, q is typed.
  program.press(if program.state.is_typing() { "{escape}q" } else { "q" })
  expect program.session.has_quit()
}

// A panic in the view fails this test.
test "any keys and clicks work on a screen of any size" (choices: List<u8>, columns: u8, rows: u8) {
  extremes = catalog_of(
    "A,,1000000000000,fire,1000000000000,1000000000000,100,0,0\n\x1b[2J保险,,0,flood,,,,,",
    "Y,,flood,1000000000000\nY,,fire,0\nQuiet,,,",
  )

  for source in [samples.pet_insurance(), extremes] {
    var program = after("", source, size: (Int(columns), Int(rows % 50)))
    for choice in choices.first_items(40) {
      program.send_choice(choice)
      expect not program.drawn().contains("\x1b")
    }
  }
}
