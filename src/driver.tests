// Runs the view with no terminal, and reads back what it drew. Every test of a screen uses this.
import extra/term_ui as ui
import extra/tui { Color, Event, Frame }
import ./app { App }
import ./catalog { Catalog }
import ./samples
import ./view

pub const up = "\x1b[A"
pub const down = "\x1b[B"
pub const right = "\x1b[C"
pub const left = "\x1b[D"
pub const home = "\x1b[H"
pub const end = "\x1b[F"
pub const escape = "\x1b"
pub const backspace = "\x7f"

// `frame` is the last one drawn. `text` is what it says and `selection` is its highlighted part,
// both without borders, scroll bars or padding, so that a test doesn't depend on a column's width.
pub data Program {
  state: App,
  session: ui.Session,
  frame: Frame,
  text: Text = "",
  selection: Text = "",
}

// Starts the program, and presses these keys. `size` is in columns and rows.
pub fn after(
  keys: Str,
  take source: Catalog = samples.pet_insurance(),
  size: (Int, Int) = (80, 24),
) -> Program {
  var program = Program {
    state: App.new(source),
    session: ui.Session.new(size),
    frame: Frame.new(size),
  }

  program.press(keys)
  program
}

pub fn Program.press(edit self, keys: Str) {
  @session.send_keys(keys, uses_alt: false)
  @draw()
}

pub fn Program.send(edit self, take event: Event) {
  @session.send_event(event)
  @draw()
}

pub fn Program.resize(edit self, size: (Int, Int)) {
  @session.resize(size)
  @draw()
}

// A test only has to call this after it changes `state` itself.
pub fn Program.draw(edit self) {
  @frame =
    @session.render((edit provider) => with ui.View = edit provider { view.show(edit @state) })
  (@text, @selection) = (squeezed(@frame.text()), squeezed(ui.highlighted_text(@frame)))
}

fn squeezed(text: Str) -> Text {
  var bare = "{text}"
  for border in "│┃─╭╮╰╯┌┐└┘├┤".chars { bare = bare.replace("{border}", " ") }
  bare.lines().map(line => line.words().list().join(" ")).join("\n")
}

// Every character in its place, for comparing two screens.
pub fn Program.drawn(self) -> Text { @frame.text() }

// True if the screen has these whole lines. An empty one stands for a rule or a blank row.
pub fn Program.shows(self, lines: Str) -> Bool { "\n{@text}\n".contains("\n{lines}\n") }

pub fn Program.top(self) -> Str { @text.cut('\n').0 }

// Returns the words of this color on each line that has any. It leaves out a chart's bars.
pub fn Program.words_in(self, color: Color) -> List<Text> {
  lines = @frame.runs()
    .map(runs => runs.filter(run => run.style.color == color).map(run => run.text).join(" "))
  lines.map(line => squeezed(line)).filter(line => line.bytes.any(byte => byte.is_digit()))
}
