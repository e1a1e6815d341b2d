// pagetables [SNAPSHOT]
//
// Loads or invents a machine, and shows it on the terminal until the user quits.
import cli
import io
import screen_io { ScreenIo }
import system
import terminal
import extra/term_ui as ui
import ./app { App }
import ./invent
import ./machine { Machine }
import ./snapshot
import ./view/view

// Explores the page tables of a teaching machine.
data Options {
  file: cli.File?,  // a snapshot to load. Without one, a machine is invented
  seed: Int?,       // invent the same machine each time
  print: Bool,      // print the machine as a snapshot, and exit
} where file is none or seed is none, "give either a snapshot or --seed"

Options is cli.Cli { file as "SNAPSHOT", seed as "--seed N" }

// How long the program has to finish after a signal such as SIGTERM.
const time_to_stop = 5s

// No key here uses Alt, so an Esc is always a key of its own, however soon the next one comes.
const screen_options = ui.Options { uses_alt: false }

// A seed that's picked for the user is short enough to tell a class.
const short_seeds = 10_000

// Returns the machine, and a few words on where it came from.
fn choose_machine(options: Options) -> (Machine, Text) {
  if options.file is some(file) {
    return (snapshot.parse(io.read_text(file.path())), file.path().display())
  }

  seed = options.seed else Random.below(short_seeds)
  (invent.from_seed(seed), "seed {seed}")
}

// Takes over the terminal, runs the view until it ends, and then puts the terminal back.
fn run_on_screen(edit app: App) -> ui.Ending {
  (ending, received) = terminal.full_screen(time_to_stop, screen => with ScreenIo = screen.io() {
    ui.run(edit app, screen_options, (edit draft, edit provider) => with ui.View = edit provider {
      view.show(edit draft)
    })
  })

  // If a signal stopped the program, it exits by that signal once main has returned.
  if received is some(signal) { Signals.exit_with_signal(signal) }
  ending
}

fn main() -> u8 {
  options = cli.read<Options>("pagetables") catch e { return cli.report(e) }
  (machine, source) = choose_machine(options) catch e {
    return match e {
      io.Error(problem) => io.report(1, "pagetables: {problem}")
      snapshot.Invalid(problem) => io.report(
        1,
        "pagetables: line {problem.line_number}: {system.unquoted_line(problem.message)}",
      )
    }
  }

  if options.print {
    io.write_stdout(snapshot.format(machine)) catch e { return io.report(1, "pagetables: {e}") }
    return 0
  }

  var app = App.new(machine, source)
  ending = run_on_screen(edit app) catch e {
    return io.report(1, "pagetables: can't use the terminal: {e}")
  }

  match ending {
    :quit => 0
    :interrupted => 130  // as a shell reports Ctrl-C
  }
}
