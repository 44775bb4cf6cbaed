// A Session runs the view with no terminal.
import extra/tui { Frame }
import ./samples

const down = "\x1b[B"

fn render(edit session: ui.Session, edit state: App) -> Frame {
  session.render((edit provider) => with ui.View = edit provider { show(edit state) })
}

fn frame_after(keys: Str) -> Frame {
  var state = App.new(samples.pet_insurance()), session = ui.Session.new((80, 24))
  session.send_keys(keys, uses_alt: false)
  render(edit session, edit state)
}

// Drops the borders and the padding, so that a test doesn't depend on the widths of columns.
fn squeezed(text: Str) -> Text {
  text.lines().map(line => line.replace("│", " ").words().list().join(" ")).join("\n")
}

fn screen_after(keys: Str) -> Text { squeezed(frame_after(keys).text()) }

fn selection_after(keys: Str) -> Text { squeezed(ui.highlighted_text(frame_after(keys))) }

test "the policies are ranked by their cost in the first year" {
  expect screen_after("").contains("Typical year: 4 claims, 1,055.75 in losses")
  expect screen_after("").contains("""
    Rank Policy Insurer Premium On claims Yearly cost vs. best
    1 Everyday Northpaw 420.00 211.15 631.15 cheapest
    2 Accident Only Burrow 96.00 735.75 831.75 +200.60
    3 Per Visit Fetchwell 348.00 500.00 848.00 +216.85
    4 Complete Burrow 648.00 240.58 888.58 +257.43
    5 Per Visit Plus Fetchwell 540.00 365.00 905.00 +273.85
    6 Classic Tailwind 420.00 523.15 943.15 +312.00
    7 Premier Tailwind 960.00 0.00 960.00 +328.85
    8 Essential Burrow 264.00 764.73 1,028.73 +397.58
    9 Safety Net Northpaw 180.00 1,055.75 1,235.75 +604.60
    """)
}

test "the selected policy's terms are shown" {
  expect selection_after(down).starts_with("2 Accident Only")
  expect screen_after(down).contains("""
    Accident Only (Burrow) covers accident
    Deductible: 100.00 a claim · Customer's share: 0% · Limit: 2,500.00 a claim
    """)
}
