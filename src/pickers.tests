import ./driver { after, down, end, escape }

test "the picker opens on the chosen year, from either screen" {
  keys = "y{down}\r{each("", "\r")}"
  expect after("{keys}y\r").drawn() == after(keys).drawn()
}

test "Escape leaves the year as it was" {
  expect after("y{down}{escape}").drawn() == after("").drawn()
}

test "q quits while a picker is open" { expect after(each("fq", "yq")).session.has_quit() }

test "the pickers show what's ticked, and each year's losses" {
  coverages = after("f {down}{down} ").text
  expect coverages.contains(each("[x] accident", "[ ] illness", "[x] dental", "[ ] wellness"))
  expect after("y").text.contains("Long illness 5 claims, 8,875.80 in losses")
  expect after("y").text.contains("No claims no losses")
}

test "unticking a coverage brings its policies back" {
  expect after("f{end} \rf{end} \r").drawn() == after("").drawn()
}
