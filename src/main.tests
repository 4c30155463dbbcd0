// These tests run the real main on a fake terminal. Time is simulated, so waiting takes no time.
import sockets { FakeSignals }
import system { FakeEnv, FakeLog, FakeStdin, FakeStdout }
import unix { FakeTerminal }
import ./keyboard { ctrl_c, down, enter, escape, paste_end, paste_start }

with Env = FakeEnv.new(),
  Log = FakeLog.new(),
  Signals = FakeSignals.new(),
  Stdin = FakeStdin { input: [], stays_open: true },
  Stdout, Console = FakeStdout.new(),
  Terminal = FakeTerminal.new()

test "q and y quit a match, and the terminal is put back" {
  // If a key were lost, the program would rightly keep running.
  run_as_written()
  Stdin.after(1s, "{enter} ")
  Stdin.after(2s, "qy")
  expect main() == 0 and Terminal.mode is :normal
  expect Stdout.out.contains("hide red")
}

test "Ctrl-C isn't a success" {
  run_as_written()
  Stdin.after(1s, ctrl_c)
  expect main() == 130
}

test "Ctrl-C ends the program at once in a match, and during either question" {
  run_as_written()
  Stdin.after(1s, "{enter}{escape}")
  (keys, shown) =
    each((enter, "Your move"), ("{enter}q", "and quit?"), ("j{enter}", "and start another?"))
  Stdin.after(2s, keys)
  Stdin.after(3s, ctrl_c)
  expect main() == 130 and Terminal.mode is :normal and Stdout.out.contains(shown)
}

test "the terminal is put back after SIGTERM" {
  run_as_written()  // If the signal were lost, the program would rightly keep running.
  Signals.after(1s, :term)
  _ = main()
  expect Terminal.mode is :normal and Signals.exit_signal == :term
}

test "it says so if there's no terminal" {
  Terminal.attached = false
  expect main() == 1 and Log.lines.any(line => line.contains("can't use the terminal"))
}

// All that's drawn for the start of a match, with these arguments.
fn first_deal(take arguments: List<Text>) -> List<u8> {
  Env.arguments = arguments
  Stdout.out.clear()
  Stdin.after(1s, enter)
  Stdin.after(2s, "qy")
  expect main() == 0
  Stdout.out
}

test "a seed repeats a deal, and without one the deals differ" {
  run_as_written()
  expect first_deal(["--seed", "21"]) == first_deal(["--seed", "21"])
  expect first_deal(["--seed", "21"]) != first_deal(["--seed", "22"])
  expect first_deal([]) != first_deal([])
}

test "the terminal is never asked to report the mouse" {
  run_as_written()
  Stdin.after(1s, "{enter}{escape}")
  Stdin.after(2s, "j{enter}yqy")
  expect main() == 0

  // A mode is turned on by "Esc [ ?", its number and h. Several can be joined by semicolons.
  mouse_modes = [9, 1000, 1001, 1002, 1003, 1005, 1006, 1015, 1016]
  for request in Stdout.out.utf8_lossy().split_text("\x1b[?") {
    for mode in request.cut('h').0.split(';') {
      expect not (mode.to_int() is some(number) and mouse_modes.has(number))
    }
  }
}

// All that's drawn while these inputs arrive, a second apart, and then a typed Ctrl-C.
fn drawn_for(inputs: [Str]) -> Text {
  Env.arguments = ["--seed", "21"]
  Stdout.out.clear()
  for at, input in inputs { Stdin.after(1s * (at + 1), input) }

  last_key_at = 1s * (inputs.size + 1)
  Stdin.after(last_key_at, ctrl_c)
  start = Clock.monotonic()
  expect main() == 130 and Terminal.mode is :normal
  expect Clock.monotonic() - start >= last_key_at
  Stdout.out.utf8_lossy()
}

test "the terminal is asked to mark what's pasted" {
  run_as_written()
  expect drawn_for([]).contains("\x1b[?2004h")
}

test "a paste changes nothing on any screen, and a Ctrl-C that's typed after it ends the program" {
  run_as_written()
  (keys, shown) = each(
    ("j", "Window Shopper"),
    (enter, "Your move"),
    ("jj{enter}{enter}", "Head Buyer picks"),
    ("{enter}q", "and quit?"),
    ("jj{enter}{enter}{enter}", "won the round!"),
    ("jj{enter}{enter}{enter}bp", "can force a win"),
  )

  text = each("q{enter}y{ctrl_c}", enter, "y", "n", "p?", "{down}{escape}")
  without_paste = drawn_for([keys, ""])
  expect without_paste.contains(shown)
  expect drawn_for([keys, "{paste_start}{text}{paste_end}"]) == without_paste
}

test "a slow paste isn't taken for keys, however long it pauses" {
  run_as_written()
  pause = List.filled(60, "")
  inputs = [enter, "{paste_start}abc"] + pause + ["q{enter}y{ctrl_c}", paste_end]
  expect drawn_for(inputs) == drawn_for([enter])
}

test "a paste that's cut off takes even Ctrl-C, until a whole paste frees the keyboard" {
  run_as_written()
  cut_off = "{paste_start}abc{paste_end[..each(0..paste_end.size)]}"
  drawn = drawn_for([enter, cut_off, ctrl_c, "{paste_start}x{paste_end}", "q"])
  expect drawn == drawn_for([enter, "q"]) and drawn.contains("Abandon the match and quit? y/n")
}

test "a paste's first byte counts as Esc if the rest is late, and its text is still ignored" {
  run_as_written()
  drawn = drawn_for([enter, "q", paste_start[..1], "{paste_start[1..]}qy{enter}{paste_end}"])
  expect drawn.contains("Abandon the match and quit? y/n")
  expect drawn == drawn_for([enter, "q", "n"]) and drawn != drawn_for([enter, "q"])
}
