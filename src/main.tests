// These tests run the real main on a fake terminal. Time is simulated, so waiting takes no time.
import sockets { FakeSignals }
import system { FakeEnv, FakeLog, FakeStdin, FakeStdout }
import unix { FakeTerminal }

with Env = FakeEnv.new(),
  Log = FakeLog.new(),
  Signals = FakeSignals.new(),
  Stdin = FakeStdin { input: [], stays_open: true },
  Stdout, Console = FakeStdout.new(),
  Terminal = FakeTerminal.new()

test "q and y quit a match, and the terminal is put back" {
  // If a key were lost, the program would rightly keep running.
  run_as_written()
  Stdin.after(1s, "\r ")
  Stdin.after(2s, "qy")
  expect main() == 0 and Terminal.mode is :normal
  expect Stdout.out.contains("hide red")
}

test "Ctrl-C isn't a success" {
  run_as_written()
  Stdin.after(1s, "\x03")
  expect main() == 130
}

test "Ctrl-C ends the program at once in a match, and during either question" {
  run_as_written()
  Stdin.after(1s, "\r\x1b")
  (keys, shown) = each(("\r", "Your move"), ("\rq", "and quit?"), ("j\r", "and start another?"))
  Stdin.after(2s, keys)
  Stdin.after(3s, "\x03")
  expect main() == 130 and Terminal.mode is :normal and Stdout.out.contains(shown)
}

test "the terminal is put back after SIGTERM" {
  run_as_written()  // If the signal were lost, the program would rightly keep running.
  Signals.after(1s, :term)
  _ = main()
  expect Terminal.mode is :normal and Signals.exit_signal == :term
}

test "it says so if there's no terminal" {
  Terminal.attached = false
  expect main() == 1 and Log.lines.any(line => line.contains("can't use the terminal"))
}

// All that's drawn for the start of a match, with these arguments.
fn first_deal(take arguments: List<Text>) -> List<u8> {
  Env.arguments = arguments
  Stdout.out.clear()
  Stdin.after(1s, "\r")
  Stdin.after(2s, "qy")
  expect main() == 0
  Stdout.out
}

test "a seed repeats a deal, and without one the deals differ" {
  run_as_written()
  expect first_deal(["--seed", "21"]) == first_deal(["--seed", "21"])
  expect first_deal(["--seed", "21"]) != first_deal(["--seed", "22"])
  expect first_deal([]) != first_deal([])
}

test "the terminal is never asked to report the mouse" {
  run_as_written()
  Stdin.after(1s, "\r\x1b")
  Stdin.after(2s, "j\ryqy")
  expect main() == 0

  // A mode is turned on by "Esc [ ?", its number and h. Several can be joined by semicolons.
  mouse_modes = [9, 1000, 1001, 1002, 1003, 1005, 1006, 1015, 1016]
  for request in Stdout.out.utf8_lossy().split_text("\x1b[?") {
    for mode in request.cut('h').0.split(';') {
      expect not (mode.to_int() is some(number) and mouse_modes.has(number))
    }
  }
}

const paste_start = "\x1b[200~"
const paste_end = "\x1b[201~"
const ctrl_c = "\x03"

// All that's drawn while these inputs arrive, a second apart, and then a typed Ctrl-C.
fn drawn_for(inputs: [Str]) -> Text {
  Env.arguments = ["--seed", "21"]
  Stdout.out.clear()
  for at, input in inputs { Stdin.after(1s * (at + 1), input) }

  last_key_at = 1s * (inputs.size + 1)
  Stdin.after(last_key_at, ctrl_c)
  start = Clock.monotonic()
  expect main() == 130 and Terminal.mode is :normal
  expect Clock.monotonic() - start >= last_key_at
  Stdout.out.utf8_lossy()
}

test "the terminal is asked to mark what's pasted" {
  run_as_written()
  expect drawn_for([]).contains("\x1b[?2004h")
}

test "a paste changes nothing on any screen, and a Ctrl-C that's typed after it ends the program" {
  run_as_written()
  (keys, shown) = each(
    ("j", "Window Shopper"),
    ("\r", "Your move"),
    ("jj\r\r", "Head Buyer picks"),
    ("\rq", "and quit?"),
    ("jj\r\r\r", "won the round!"),
    ("jj\r\r\rbp", "can force a win"),
  )

  text = each("q\ry{ctrl_c}", "\r", "y", "n", "p?", "\x1b[B\x1b")
  without_paste = drawn_for([keys, ""])
  expect without_paste.contains(shown)
  expect drawn_for([keys, "{paste_start}{text}{paste_end}"]) == without_paste
}

test "a slow paste isn't taken for keys, however long it pauses" {
  run_as_written()
  pause = List.filled(60, "")
  inputs = ["\r", "{paste_start}abc"] + pause + ["q\ry{ctrl_c}", paste_end]
  expect drawn_for(inputs) == drawn_for(["\r"])
}

test "a paste that's cut off takes even Ctrl-C, until a whole paste frees the keyboard" {
  run_as_written()
  cut_off = "{paste_start}abc{paste_end[..each(0..paste_end.size)]}"
  drawn = drawn_for(["\r", cut_off, ctrl_c, "{paste_start}x{paste_end}", "q"])
  expect drawn == drawn_for(["\r", "q"]) and drawn.contains("Abandon the match and quit? y/n")
}

test "a paste's first byte counts as Esc if the rest is late, and its text is still ignored" {
  run_as_written()
  drawn = drawn_for(["\r", "q", paste_start[..1], "{paste_start[1..]}qy\r{paste_end}"])
  expect drawn.contains("Abandon the match and quit? y/n")
  expect drawn == drawn_for(["\r", "q", "n"]) and drawn != drawn_for(["\r", "q"])
}
