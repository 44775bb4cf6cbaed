// Presses keys on an 80 by 24 screen and reads it back, for the tests of other modules.
import extra/term_ui as ui
import ./app { App }
import ./catalog { Catalog }
import ./samples
import ./view

pub const up = "\x1b[A"
pub const down = "\x1b[B"
pub const home = "\x1b[H"
pub const end = "\x1b[F"
pub const escape = "\x1b"

// `text` and `selection` are from the last frame, without its borders and padding.
pub data Program { state: App, session: ui.Session, text: Text = "", selection: Text = "" }

fn squeezed(text: Str) -> Text {
  text.lines().map(line => line.replace("│", " ").words().list().join(" ")).join("\n")
}

pub fn Program.press(edit self, keys: Str) {
  @session.send_keys(keys, uses_alt: false)
  frame =
    @session.render((edit provider) => with ui.View = edit provider { view.show(edit @state) })
  (@text, @selection) = (squeezed(frame.text()), squeezed(ui.highlighted_text(frame)))
}

pub fn after(keys: Str, take source: Catalog = samples.pet_insurance()) -> Program {
  var program = Program { state: App.new(source), session: ui.Session.new((80, 24)) }
  program.press(keys)
  program
}

// True if the screen has these whole lines.
pub fn Program.shows(self, lines: Str) -> Bool { "\n{@text}\n".contains("\n{lines}\n") }

pub fn Program.top(self) -> Str { @text.cut('\n').0 }
