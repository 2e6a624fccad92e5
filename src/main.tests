// These tests run the real main on a fake terminal. Time is simulated, so waiting takes no time.
import sockets { FakeSignals }
import system { FakeEnv, FakeLog, FakeStdin, FakeStdout }
import unix { FakeTerminal }
import ./desks { add_row, disk_with_sample, rewrite }

with Env = FakeEnv { vars: Map(), arguments: ["map"] },
  Fs, Disk, FileInfo, FileControl = disk_with_sample(),
  Log = FakeLog.new(),
  Signals = FakeSignals.new(),
  Stdin = FakeStdin { input: [], stays_open: true },
  Stdout, Console = FakeStdout.new(),
  Terminal = FakeTerminal.new()

test "q quits, and the terminal is put back" {
  // If the q were lost, the program would rightly keep running.
  run_as_written()
  Stdin.after(2s, "q")
  expect main() == 0 and Terminal.mode is :normal
  expect Stdout.out.contains("Proposal")
}

test "Ctrl-C isn't a success" {
  run_as_written()
  Stdin.after(1s, "\x03")
  expect main() == 130
}

test "the terminal is put back after SIGTERM" {
  run_as_written()  // If the signal were lost, the program would rightly keep running.
  Signals.after(1s, :term)
  _ = main()
  expect Terminal.mode is :normal and Signals.exit_signal == :term
}

test "it says so if there's no terminal" {
  Terminal.attached = false
  expect main() == 1 and Log.lines.any(line => line.contains("can't use the terminal"))
}

test "a mistake in the map is reported with its sheet and line" {
  run_as_written()
  Fs.files["map/streets.csv"] = copy "from,to,kind\nA1,Z9,street\n".bytes
  expect main() == 1
  expect Log.lines == ["reach: streets.csv: line 2: there's no corner \"Z9\""]
}

test "a missing sheet is reported" {
  run_as_written()
  _ = Fs.files.swap_remove("map/corners.csv")
  expect main() == 1
  expect Log.lines == ["reach: map/corners.csv: no such file or folder"]
}

test "an elevation that stands for no data stops the load" {
  run_as_written()
  (cell, shown) = each(("-9999", "-9,999"), ("0", "0"))
  rewrite("corners", "2139299,2340.2", "2139299,{cell}")
  Stdin.after(1s, "q")
  expect main() == 1
  expect Log.lines == [
    "reach: streets.csv: line 37: E4 at 2,343.7 metres and F4 at {shown} metres differ in"
      + " elevation by more than the length between them plus 30 metres",
  ]
}

test "a block that's repeated with a no-break space stops the load" {
  run_as_written()
  id = each("M05\u{a0}", "\u{202f}M05")
  add_row("blocks", "{id},68,E1 F1 F2 E2")
  Stdin.after(1s, "q")
  expect main() == 1
  expect Log.lines == ["reach: blocks.csv: line 72: block M05 is listed twice"]
}

test "a space of any kind outside a cell's quotes stops the load" {
  run_as_written()
  space = each(" ", "\u{a0}")
  add_row("stops", each("{space}\" Otra, sur \",K8", "\" Otra, sur \"{space},K8"))
  Stdin.after(1s, "q")
  expect main() == 1
  expect Log.lines.size == 1 and Log.lines[0].starts_with("reach: stops.csv: ")
  expect Log.lines[0].contains("line 7")
}
