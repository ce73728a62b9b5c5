// These tests run the real main on a fake terminal. Time is simulated, so waiting takes no time.
import sockets { FakeSignals }
import system { FakeEnv, FakeLog, FakeStdin, FakeStdout }
import unix { FakeTerminal }
import extra/tui
import ./grid { Cell }
import ./keyboard { alt, backspace, ctrl, escape, left, right, shift_right, up }
import ./player { Player }
import ./reading { close_up, status_line, tiles_on }

// The program sends this as it puts the terminal back.
const leave_screen = "\x1b[?1049l"

with Env = FakeEnv.new(),
  Log = FakeLog.new(),
  Signals = FakeSignals.new(),
  Stdin = FakeStdin { input: [], stays_open: true },
  Stdout, Console = FakeStdout.new(),
  Terminal = FakeTerminal.new()

test "q quits, and the terminal is put back" {
  // If the q were lost, the program would rightly keep running.
  run_as_written()
  Stdin.after(1s, "s")
  Stdin.after(2s, "q")
  expect main() == 0 and Terminal.mode is :normal
  expect Stdout.out.contains("One Cell Changed")
}

test "Ctrl-C isn't a success, and works while the keys are listed too" {
  run_as_written()
  Stdin.after(1s, each("", "?") + ctrl('c'))
  expect main() == 130
}

test "the terminal is put back after SIGTERM" {
  run_as_written()  // If the signal were lost, the program would rightly keep running.
  Signals.after(1s, :term)
  _ = main()
  expect Terminal.mode is :normal and Signals.exit_signal == :term
}

test "it says so if there's no terminal" {
  Terminal.attached = false
  expect main() == 1 and Log.lines.any(line => line.contains("can't use the terminal"))
}

// Runs the game with these keys, and returns the last screen that it drew.
fn frame_after(keys: Str) -> tui.Frame {
  Stdin.after(1s, keys)
  Stdin.after(2s, "q")
  expect main() == 0

  // The game's screen is gone once the terminal has been put back.
  (drawn, some(_)) = Stdout.out.cut_bytes(leave_screen) else panic("it wasn't put back")
  var screen = tui.Pane.new(80, 24, 0)
  _ = screen.push(drawn)
  screen.frame(0)
}

fn screen_after(keys: Str) -> Text { frame_after(keys).text() }

test "it opens on the seed's cells, zoomed in only if there's no color" {
  run_as_written()
  Env.arguments = ["--seed", "24"]
  (term, no_color) = (each("xterm-256color", "xterm", "dumb"), each(false, true))
  Env.vars["TERM"] = term
  if no_color { Env.vars["NO_COLOR"] = "1" }

  var player = Player.new(seed: 24)
  wanted = player.press(if no_color or term == "dumb" { "z." } else { "." })
  expect screen_after(".").words().list() == wanted.words().list()
}

test "Backspace brings back a game that the two pieces of a late arrow key scattered over" {
  run_as_written()
  Env.arguments = ["--seed", "3"]
  Env.vars["TERM"] = "xterm-256color"
  Stdin.after(100ms, ">>f.>")
  Stdin.after(500ms, escape)
  Stdin.after(580ms, right.trim_prefix(escape))
  (keys, wanted) = each(("", "generation 0   429 alive"), (backspace, "generation 31   254 alive"))
  expect screen_after(keys + "x").contains(wanted)
}

test "an Alt key leaves a challenge as it is, and free play too once Esc has gone back to it" {
  run_as_written()
  Env.arguments = ["--seed", "3"]
  Env.vars["TERM"] = "xterm-256color"
  var player = Player.new(seed: 3)
  _ = player.press(">f.>c")
  Stdin.after(100ms, ">f.>c")
  if each(false, true) {
    Stdin.after(500ms, escape)
    free_play = player.press(escape)
    expect free_play.contains("generation 21   309 alive")
    expect free_play.contains("Still apart: 49 cells differ, in 4 of 16 regions. Flipped at 10.")
  }

  // An Alt-q that quit would leave the z unread.
  screen = screen_after(alt(each("f", "s", "c", "q", backspace)) + "z")
  expect screen.words().list() == player.press("z").words().list()
}

test "Alt-Esc leaves a challenge, since it arrives as Esc twice" {
  run_as_written()
  Env.arguments = ["--seed", "3"]
  Env.vars["TERM"] = "xterm-256color"
  Stdin.after(100ms, ">f.>c")
  screen = screen_after(alt(escape))
  expect screen.contains("generation 21   309 alive") and screen.contains("Cursor 27,16:")
  expect status_line(screen) == "Still apart: 49 cells differ, in 4 of 16 regions. Flipped at 10."
}

test "with Alt held too, Ctrl-C and Ctrl-Z only close the list of keys" {
  run_as_written()
  Env.arguments = ["--seed", "3"]
  screen = screen_after(each("", "?") + alt(ctrl(each('c', 'z'))) + ">")
  expect screen.contains("generation 10 ") and Stdout.out.utf8_lossy().count(leave_screen) == 1
}

test "a seed that isn't a number is refused" {
  Env.arguments = ["--seed", "many"]
  expect main() == 2 and Terminal.mode is :normal
}

test "marked and unmarked cells of each kind have their own characters, with color or without" {
  run_as_written()
  Env.arguments = ["--seed", "24"]
  Env.vars["TERM"] = "xterm-256color"
  if each(false, true) { Env.vars["NO_COLOR"] = "1" }
  tiles = tiles_on(frame_after("ch"))
  cells = [(5, 11), (5, 10), (6, 11), (6, 10), (7, 12), (8, 12), (7, 11), (8, 11)]
  expect cells.map(((x, y)) => tiles[Cell { x, y }].glyph)
    == ["▒▒", "██", ". ", "  ", "@@", "##", "::", "··"]
}

test "without color, a second hint has the same marks as the first" {
  run_as_written()
  Env.arguments = ["--seed", "40"]
  Env.vars["NO_COLOR"] = "1"

  var player = Player.new(seed: 40)
  _ = player.press("c")
  to_top_left = left.repeat(player.app.cursor().x) + up.repeat(player.app.cursor().y)
  screen = screen_after("chh" + to_top_left)
  expect screen.contains("Cursor 0,0:")
  expect close_up(screen, Cell { x: 12, y: 0 }, 4, 4)
    == ["▒▒▒▒▒▒  ", "▒▒▒▒@@··", ". . ::··", "    ····"]
}

test "without color, the map's characters show each cell's kind and whether it's alive" {
  run_as_written()
  Env.arguments = ["--seed", "3"]
  Env.vars["NO_COLOR"] = "1"

  // This draws two cells side by side, and moves the cursor out of their way.
  screen = screen_after("wd{right}d{shift_right}m")
  expect screen.contains("Map: 100 generations on") and screen.contains("not worked out       0")
  expect screen.contains(". o + + o . ") and screen.contains(". + .█.█+ . ")
}
