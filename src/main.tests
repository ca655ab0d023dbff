// These tests run the real main on a fake terminal. Time is simulated, so waiting takes no time.
import sockets { FakeSignals }
import system { FakeEnv, FakeLog, FakeStdin, FakeStdout }
import unix { FakeTerminal }
import ./testing/keyboard { ctrl_c, escape }
import ./testing/typed_counts { robbery_counts }

with Env = FakeEnv.new(),
  Log = FakeLog.new(),
  Signals = FakeSignals.new(),
  Stdin = FakeStdin { input: [], stays_open: true },
  Stdout, Console = FakeStdout.new(),
  Terminal = FakeTerminal.new()

test "q quits, and the terminal is put back" {
  // If the q were lost, the program would rightly keep running.
  run_as_written()
  Stdin.after(2s, "q")
  expect main() == 0 and Terminal.mode is :normal
  expect Stdout.out.contains("Counts")
}

test "q doesn't ask before a credit is lost, if there are no counts" {
  run_as_written()
  Stdin.after(1s, "t30\rq")
  expect main() == 0
  expect not Stdout.out.contains("Quit without printing") and not Stdout.out.contains("SUMMARY")
}

test "the summary is printed once it's confirmed" {
  run_as_written()
  Stdin.after(1s, "aRobbery\t5\raFirearm\t3\rsfire\rrob\rpy")
  expect main() == 0 and Terminal.mode is :normal
  expect Stdout.out.contains("SENTENCE SUMMARY\n\nControlling term: 8 years (2,920 days)\n")
}

test "counts that are linked by their numbers give the right summary" {
  run_as_written()
  counts = "aCount 1 Robbery 2nd degree\t10\raCount 2 Assault 1st degree\t3\raCount 3 Firearm\t5\r"
  Stdin.after(1s, counts + "scount 3\rcount 2\rpy")
  expect main() == 0
  expect Stdout.out.contains("  Count 3 Firearm is consecutive to Count 2 Assault 1st degree.\n")
  expect Stdout.out.contains("\nControlling term: 10 years (3,650 days)\n")
  expect Stdout.out.contains("\nChain 2: 8 years (2,920 days)\n")
}

test "a count that's linked by its whole name gives the right summary" {
  run_as_written()
  counts = "aCount 1 Robbery 2nd degree\t10\raCount 2 Robbery 2nd degree\t3\raCount 3 Firearm\t5\r"
  Stdin.after(1s, counts + "s3\rCount 2 Robbery 2nd degree\rpy")
  expect main() == 0
  expect Stdout.out.contains("  Count 3 Firearm is consecutive to Count 2 Robbery 2nd degree.\n")
  expect Stdout.out.contains("\nControlling term: 10 years (3,650 days)\n")
  expect Stdout.out.contains("\nChain 2: 8 years (2,920 days)\n")
}

test "a count that's linked by its number and letter gives the right summary" {
  run_as_written()
  counts = "aCount 2(a) Robbery, § 211(a)\t10\raCount 2(b) Theft, § 484(a)\t1\r"
  Stdin.after(1s, "aCount 1 Firearm\t5\r{counts}s1\r{each("2(a)", "2(a", "Count 2(a)")}\rpy")
  expect main() == 0
  expect Stdout.out.contains("SENTENCE SUMMARY\n\nControlling term: 15 years (5,475 days)\n")
}

test "nothing is printed if the clerk only looks at the summary" {
  run_as_written()
  Stdin.after(1s, "aRobbery\t5\rp")
  Stdin.after(2s, escape)
  Stdin.after(3s, "qy")
  expect main() == 0 and not Stdout.out.contains("SENTENCE SUMMARY\n")
}

test "Ctrl-C isn't a success" {
  run_as_written()
  Stdin.after(1s, each("", "aRobbery\t5", "s", "p") + ctrl_c)
  expect main() == 130
}

test "Ctrl-C closes the form and asks, and Esc goes back to the counts" {
  run_as_written()
  Stdin.after(1s, robbery_counts + "aCount 4 Theft" + ctrl_c)
  Stdin.after(2s, escape)
  Stdin.after(3s, "py")
  expect main() == 0 and Stdout.out.contains("Quit without printing the summary?")

  printed = Stdout.out.utf8_lossy().cut_text("SENTENCE SUMMARY\n").1 else ""
  expect ["Count 1 Robbery", "Count 2 Assault", "Count 3 Firearm"].all(it => printed.contains(it))
  expect printed.count("●") == 3
}

test "at the question, y quits with 0 and Ctrl-C with 130, and neither prints" {
  run_as_written()
  (answer, code) = each(("y", 0), (ctrl_c, 130))
  Stdin.after(1s, robbery_counts + each("q", ctrl_c, "p" + ctrl_c))
  Stdin.after(2s, answer)
  expect main() == code and Terminal.mode is :normal
  expect Stdin.scheduled.is_empty() and not Stdout.out.contains("SENTENCE SUMMARY\n")
}

test "the terminal is put back after SIGTERM" {
  run_as_written()  // If the signal were lost, the program would rightly keep running.
  Signals.after(1s, :term)
  _ = main()
  expect Terminal.mode is :normal and Signals.exit_signal == :term
}

test "it says so if there's no terminal" {
  Terminal.attached = false
  expect main() == 1 and Log.lines.any(line => line.contains("can't use the terminal"))
}
