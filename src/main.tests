// These tests run the real main on a fake terminal. Time is simulated, so waiting takes no time.
import sim
import sockets { FakeSignals }
import system { FakeDisk, FakeEnv, FakeLog, FakeStdin, FakeStdout }
import unix { FakeTerminal }

with Env = FakeEnv.new(),
  Fs, Disk, FileInfo, FileControl = FakeDisk.new(),
  Log = FakeLog.new(),
  Signals = FakeSignals.new(),
  Stdin = FakeStdin { input: [], stays_open: true },
  Stdout, Console = FakeStdout.new(),
  Terminal = FakeTerminal.new()

test "q quits, and the terminal is put back" {
  // If the q were lost, the program would rightly keep running.
  run_as_written()
  Stdin.after(1s, "]")
  Stdin.after(2s, "qy")
  expect main() == 0 and Terminal.mode is :normal
  expect Stdout.out.contains("0.8000")
}

test "Ctrl-C isn't a success" {
  run_as_written()
  Stdin.after(1s, "\x03")
  expect main() == 130
}

test "after keys are lost, Ctrl-C is the only key that works" {
  run_as_written()
  Stdin.after(1s, "A")
  Stdin.after(2s, "\x1b[j0.5\req\x1a")
  Stdin.after(3s, "\x03")
  expect main() == 130 and Stdout.out.contains("keys were lost")
  expect not Stdout.out.contains("0.5000") and not Fs.files.has("scenario.csv")
}

test "the terminal is put back after SIGTERM" {
  run_as_written()  // If the signal were lost, the program would rightly keep running.
  Signals.after(1s, :term)
  _ = main()
  expect Terminal.mode is :normal and Signals.exit_signal == :term
}

test "it says so if there's no terminal" {
  Terminal.attached = false
  expect main() == 1 and Log.lines.any(line => line.contains("can't use the terminal"))
}

test "it opens a file, and says what it rounded" {
  run_as_written()
  Fs.files["in.csv"] = copy ",A,B\nA,1\nB,0.33333,1".bytes
  Env.arguments = ["in.csv"]
  Stdin.after(1s, "q")
  expect main() == 0 and Stdout.out.contains("0.3333")
  expect Stdout.out.contains("Rounded 1 correlation to the 4 places that are saved.")
}

test "it starts from a list of assets, with a portfolio" {
  run_as_written()
  Fs.files["book.csv"] = copy "asset,weight,volatility\nZinc,50%,30%".bytes
  Env.arguments = ["--assets", "Tin, Zinc", "--portfolio", "book.csv"]
  Stdin.after(1s, "q")
  expect main() == 0 and Stdout.out.contains("Zinc") and Stdout.out.contains("15.00%")
}

// Returns what's printed when the program refuses these arguments.
fn refusal(take arguments: List<Text>) -> Text {
  Env.arguments = arguments
  expect main() == 2
  Log.lines.last() else ""
}

test "it says why it can't start" {
  run_as_written()
  Fs.files["in.csv"] = []
  expect refusal(["in.csv"]) == "corredit: in.csv: it's empty"
  expect refusal(["gone.csv"]) == "corredit: gone.csv: no such file or folder"
  expect refusal(["--assets", "A,A"]) == "corredit: --assets: two assets are named A"
}

test "it reads the sectors, and refuses a file that has an unknown asset" {
  run_as_written()
  Fs.files["sectors.csv"] = copy "asset,sector\nEU eq,Equity\nEM eq,Equity\n".bytes
  Env.arguments = ["--sectors", "sectors.csv"]
  Stdin.after(1s, "A")
  Stdin.after(2s, "q")
  expect main() == 0 and Stdout.out.contains("a:EM") and not Stdout.out.contains("a:US")

  Fs.files["sectors.csv"].extend("Tin,Metal\n")
  expect refusal(["--sectors", "sectors.csv"]) == "corredit: sectors.csv: Tin isn't in the matrix"
}

test "a file with two faults is refused for the first that's met" {
  run_as_written()
  (portfolio_heading, sectors_heading) = ("asset,weight,volatility", "asset,sector")
  for (option, heading, rows, fault) in [
    ("--portfolio", portfolio_heading, "Gold,1,-0.2\nTin,1,0.2", "Gold has a negative volatility"),
    ("--portfolio", portfolio_heading, "Gold,1,0.2\nGold,1,-0.2", "Gold is listed twice"),
    ("--sectors", sectors_heading, "Gold,\nTin,Metal", "Gold has a blank sector"),
    ("--sectors", sectors_heading, "Gold,Metal\nGold,", "Gold is listed twice"),
  ] {
    Fs.files["in.csv"] = copy "{heading}\n{rows}\n".bytes
    expect refusal([option, "in.csv"]) == "corredit: in.csv: {fault}"
  }
}

test "an export is rounded from the four places on the screen" {
  run_as_written()
  Fs.files["in.csv"] = copy ",Tin,Zinc\nTin,1\nZinc,0.12496,1".bytes
  Env.arguments = ["in.csv", "--places", "2"]
  Stdin.after(1s, "e")
  Stdin.after(2s, "q")
  expect main() == 0 and Stdout.out.contains("0.1250")
  expect Stdout.out.contains("to the 4 places that are shown.")
  expect Fs.files["scenario.csv"] == "asset,Tin,Zinc\nTin,1.00,0.13\nZinc,0.13,1.00\n"
}

test "four places are the default, and aren't mentioned after an export" {
  run_as_written()
  Env.arguments = each([], ["--places", "4"])
  Stdin.after(1s, "e")
  Stdin.after(2s, "q")
  expect main() == 0 and Stdout.out.contains("Exported to scenario.csv.")
  expect Fs.files["scenario.csv"] == """
    asset,US eq,EU eq,EM eq,Credit,Bonds,Gold,Oil
    US eq,1.0000,0.8000,0.7000,0.6500,-0.3000,0.0500,0.3000
    EU eq,0.8000,1.0000,0.7200,0.6000,-0.2800,0.0800,0.2800
    EM eq,0.7000,0.7200,1.0000,0.5800,-0.2200,0.2000,0.3800
    Credit,0.6500,0.6000,0.5800,1.0000,-0.0500,0.1000,0.3500
    Bonds,-0.3000,-0.2800,-0.2200,-0.0500,1.0000,0.3000,-0.2000
    Gold,0.0500,0.0800,0.2000,0.1000,0.3000,1.0000,0.1500
    Oil,0.3000,0.2800,0.3800,0.3500,-0.2000,0.1500,1.0000

    """
}

test "--places is from 1 to 4" {
  run_as_written()
  expect refusal(["--places", each("0", "5", "two", "-1", "2.5", "")]).contains("--places")
}

test "an export is the old file or the new one, whatever the disk does" {
  before = ",A,B\nA,1\nB,0.5,1"
  after = "asset,A,B\nA,1.0000,0.5100\nB,0.5100,1.0000\n"
  Fs.files["in.csv"] = copy before.bytes
  var edited = App.new(
    matrix_file.decode(before).scenario,
    portfolio.equal_weights(2),
    sectors.all_in_one(2),
    "in.csv",
  )
  edited.nudge(100)
  simulate(() => edited.export(is_confirmed: true))
  Disk.restart(Sim.below(9))

  expect Fs.files["in.csv"] == after
    or Fs.files["in.csv"] == before and edited.has_unexported_changes()
}
