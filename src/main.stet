// policy-wins POLICIES CLAIMS
//
// Loads the two files, and shows them on the terminal until the user quits.
import cli
import io
import screen_io { ScreenIo }
import system
import terminal
import extra/term_ui as ui
import ./app { App }
import ./catalog { BadClaims, BadPolicies, Catalog }
import ./sheet { Mistake }
import ./view

// Ranks insurance policies by their yearly cost, and charts where each is the cheapest.
data Options {
  policies: cli.File,  // a CSV file with a row for each policy
  claims: cli.File,    // a CSV file with a row for each claim of each sample year
}

Options is cli.Cli { policies as "POLICIES", claims as "CLAIMS" }

// How long the program has to finish after a signal such as SIGTERM.
const time_to_stop = 5s

type LoadError { message: Text }

fn load(policies: Path, claims: Path) -> Catalog {
  Catalog.read(io.read(policies), io.read(claims)) catch e {
    message = match e {
      io.Error(reason) => "{reason.unquoted()}"
      BadPolicies(bad) => locate(policies, bad.mistake)
      BadClaims(bad) => locate(claims, bad.mistake)
    }

    fail LoadError { message }
  }
}

fn locate(file: Path, mistake: Mistake) -> Text {
  "{file.display()}, line {mistake.line}: {mistake.message}"
}

// Takes over the terminal, runs the view until it ends, and then puts the terminal back.
fn run_on_screen(edit state: App) -> ui.Ending {
  // No key here needs Alt, which can't be told from Escape and a quick second key.
  options = ui.Options { uses_alt: false }
  (ending, received) = terminal.full_screen(time_to_stop, screen => with ScreenIo = screen.io() {
    ui.run(edit state, options, (edit draft, edit provider) => with ui.View = edit provider {
      view.show(edit draft)
    })
  })

  // If a signal stopped the program, it exits by that signal once main has returned.
  if received is some(signal) { Signals.exit_with_signal(signal) }
  ending
}

fn main() -> u8 {
  options = cli.read<Options>("policy-wins") catch e { return cli.report(e) }
  loaded = load(options.policies.path(), options.claims.path()) catch e {
    return io.report(1, "policy-wins: {system.unquoted_line(e.message)}")
  }

  var state = App.new(loaded)
  ending = run_on_screen(edit state) catch e {
    return io.report(1, "policy-wins: can't use the terminal: {e}")
  }

  match ending {
    :quit => 0
    :interrupted => 130  // as a shell reports Ctrl-C
  }
}
