// Plays the built program, PROGRAM, on a terminal of its own, and checks what it draws.
import exec
import net
import tasks
import extra/tui

// A script can't import src/keyboard.tests.
const escape = "\x1b"
const backspace = "\x7f"
const right = "\x1b[C"

// Each step is some keys to type, and the text that the screen should then come to show.
const steps: List<(Text, Text)> = [
  (">".repeat(100), "generation 1000 "),
  ("<,", "generation 989 "),
  ("f.g", "Still apart: 1 cell differs"),
  (">".repeat(20), "generation 1189 "),
  ("s".repeat(20), "generation 0 "),
  (backspace.repeat(20), "generation 1189 "),
  ("ml", "Map: 400 generations on"),
  ("", " at generation "),
  ("c", "Challenge 1"),
  ("hv", "Showing the old history"),
  ("{escape}f{escape}qv", "Showing the new history"),  // The Alt keys do nothing.
  ("h", "Marks of where to look"),
  ("a", "Answer: the patch is"),
]

// Plays the program's output on `screen`, which is a terminal emulator, until that shows `text`.
fn wait_for(terminal: net.Conn, edit screen: tui.Pane, text: Str) {
  while not screen.frame(0).text().contains(text) {
    output = tasks.limit_waits(30s, () => terminal.next()) catch _ { none }
    _ = screen.push(output else panic("it didn't show {text}, but {screen.frame(0).text()}"))
  }
}

// Starts the program, has `script` play it, and then quits it.
fn play<E>(
  columns: tui.Dimension,
  rows: tui.Dimension,
  script: fn(net.Conn, edit tui.Pane) fails E,
) {
  path = Env.get("PROGRAM") else panic("PROGRAM isn't set")
  program = exec.any_program(path, ["--seed", "3"])
  options = exec.Start {
    input: :terminal,
    output: :terminal,
    rows,
    columns,
    input_permit: exec.any_input(),
  }

  :started(child) = exec.start(program, options) else panic("it didn't start")
  terminal = Exec.stream(child, :input) else panic("it has no terminal")
  var screen = tui.Pane.new(columns, rows, 0)
  wait_for(terminal, edit screen, "One Cell Changed")
  script(terminal, edit screen)
  terminal.add("q".bytes)

  // Read to the end, since it can't end while the terminal's buffer is full.
  while tasks.limit_waits(30s, () => terminal.next()) is not none {}
  if not exec.wait_for_end(child) is :exited(0) { panic("it didn't end cleanly") }
}

// Types the keys, and returns how long the screen took to show the text.
fn answer_time(terminal: net.Conn, edit screen: tui.Pane, keys: Str, text: Str) -> Duration {
  began = Clock.monotonic()
  terminal.add(keys.bytes)
  wait_for(terminal, edit screen, text)
  Clock.monotonic() - began
}

fn take_steps(terminal: net.Conn, edit screen: tui.Pane) {
  for (keys, text) in steps { _ = answer_time(terminal, edit screen, keys, text) }
}

fn time_a_whole_map(terminal: net.Conn, edit screen: tui.Pane) {
  time = answer_time(terminal, edit screen, ">>>>>>>>>>m", "not worked out       0")
  if time > 10s { panic("the map took {time}") }
  if not screen.frame(0).text().contains("taken over         366") { panic("the map is wrong") }
}

// This judges the average, since a busy machine can hold up any one key.
fn time_keys_while_mapping(terminal: net.Conn, edit screen: tui.Pane) {
  _ = answer_time(terminal, edit screen, ">>>>>>>>>>ml", "Map: 400 generations on")
  var total = 0s
  for count in 1..=20 {
    _ = tasks.sleep(30ms)
    total += answer_time(terminal, edit screen, right, "Cursor {87 + count},52")
  }

  if total / 20 > 250ms { panic("a key took {total / 20} on average") }
}

fn main() {
  play(80, 24, take_steps)
  play(500, 150, take_steps)  // a large monitor with a tiny font
  play(80, 24, time_a_whole_map)
  play(200, 60, time_keys_while_mapping)
}
