// corredit [MATRIX] [--portfolio FILE] [--sectors FILE] [--out FILE] [--places N]
//
// Edits a correlation matrix on the terminal.
import cli
import io
import screen_io { ScreenIo }
import system
import terminal
import unicode
import extra/term_ui as ui
import ./app { App }
import ./correlation { Places }
import ./csv_file { BadFile }
import ./keys
import ./matrix_file { Loaded }
import ./portfolio { Portfolio }
import ./scenario
import ./sectors { Sectors }
import ./variance { is_possible }
import ./view

// Whatever the user does, each file that's written reads back as a possible matrix.
claim before io.save(_, bytes, _) {
  any matrix_file.decode(text) returned loaded {
    text.bytes == bytes and is_possible(loaded.scenario.matrix)
  }
}

claim before io.save_new(_, bytes, _) {
  any matrix_file.decode(text) returned loaded {
    text.bytes == bytes and is_possible(loaded.scenario.matrix)
  }
}

claim never uses files except [io.stat, io.read_text, io.save, io.save_new]

// Only a key writes a file, so the claims there about what's written cover every file.
claim never uses files except [io.read_text, keys.handle]

// Edits a correlation matrix. With no MATRIX and no --assets, it opens a sample.
data Options {
  matrix: cli.File?,  // a CSV file, with names along the top and down the side
  assets: Text?,  // start with these assets uncorrelated, as in A,B,C
  portfolio: cli.File?,  // a CSV file of asset,weight,volatility
  sectors: cli.File?,  // a CSV file of asset,sector
  out: cli.File?,  // where to export, which is scenario.csv by default
  places: Places = correlation.shown_places,  // export N decimal places, from 1 to 4
} where matrix is none or assets is none, "give MATRIX or --assets, but not both"

Options is cli.Cli {
  matrix as "MATRIX", assets as "--assets NAMES", places as "--places N"
}

// How long the program has to finish after a signal such as SIGTERM.
const time_to_stop = 5s

// Every command is a single key, so Esc and a quick second key are two keys and not Alt.
const screen_options = ui.Options { uses_mouse: false, uses_alt: false }

type StartError { message: Text }

fn read_file<T: Owned>(file: cli.File, decode: fn(Str) -> T fails BadFile) -> T {
  text = io.read_text(file.path()) catch e { fail StartError { message: "{e.unquoted()}" } }
  decode(text) catch e { fail StartError { message: "{file.text()}: {e.message}" } }
}

fn load_scenario(options: Options) -> Loaded {
  if options.matrix is some(file) { return read_file(file, matrix_file.decode) }
  assets = options.assets else return Loaded { scenario: scenario.sample(), rounded_pairs: 0 }
  names = assets.split(',').map(name => copy unicode.trim(name))
  if scenario.problem_with_names(names) is some(problem) {
    fail StartError { message: "--assets: {problem}" }
  }

  Loaded { scenario: scenario.uncorrelated(names), rounded_pairs: 0 }
}

fn load_portfolio(options: Options, names: [Text]) -> Portfolio {
  file = options.portfolio else return portfolio.equal_weights(names.size)
  read_file(file, text => portfolio.decode(text, names))
}

fn load_sectors(options: Options, names: [Text]) -> Sectors {
  file = options.sectors else return sectors.all_in_one(names.size)
  read_file(file, text => sectors.decode(text, names))
}

fn start(options: Options) -> App {
  claim if succeeds { result.places == options.places }

  loaded = load_scenario(options)
  out: Path = if options.out is some(file) { file.path() } else { "scenario.csv" }
  names = loaded.scenario.names
  var app = App.new(
    loaded.scenario,
    load_portfolio(options, names),
    load_sectors(options, names),
    out,
    options.places,
  )
  if loaded.rounded_pairs > 0 {
    count = loaded.rounded_pairs.with_noun("correlation", "correlations")
    use = if options.places < correlation.shown_places { "shown" } else { "saved" }
    app.notice = :info("Rounded {count} to the {correlation.shown_places} places that are {use}.")
  }

  app
}

// Takes over the terminal, runs the view until it ends, and then puts the terminal back.
fn run_on_screen(edit app: App) -> ui.Ending {
  (ending, received) = terminal.full_screen(time_to_stop, screen => with ScreenIo = screen.io() {
    ui.run(edit app, screen_options, (edit draft, edit provider) => with ui.View = edit provider {
      view.show(edit draft)
    })
  })

  // If a signal stopped the program, it exits by that signal once main has returned.
  if received is some(signal) { Signals.exit_with_signal(signal) }
  ending
}

fn main() -> u8 {
  options = cli.read<Options>("corredit") catch e { return cli.report(e) }
  var app = start(options) catch e {
    return io.report(2, "corredit: {system.unquoted_line(e.message)}")
  }

  ending = run_on_screen(edit app) catch e {
    return io.report(1, "corredit: can't use the terminal: {e}")
  }

  match ending {
    :quit => 0
    :interrupted => 130  // as a shell reports Ctrl-C
  }
}
