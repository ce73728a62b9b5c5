// How Backspace brings back a game that was replaced. The examples are the owner's, at 80 by 24.
import ./grid { Cell }
import ./player { Player, right }

const backspace = "\x7f"
const escape = "\x1b"
const down = "\x1b[B"
const left = "\x1b[D"

// Reads the title's count of live cells.
fn alive(screen: Str) -> Int {
  screen.split_text("   ")[2].trim_suffix(" alive").to_int() else panic("no count")
}

test "a drawing that was scattered over comes back, and pressing on comes round to it again" {
  var player = Player.new(seed: 3)
  drawing = player.press("wd{right}d{down}d{left}d")
  expect alive(drawing) == 4 and alive(player.press("s")) == 528 and alive(player.press("u")) == 528

  expect player.press(backspace) == drawing and drawing.contains("Cursor 27,17:")
  for (x, y) in [(27, 16), (28, 16), (27, 17), (28, 17)] {
    expect player.grid().is_alive(Cell { x, y })
  }

  for count in [3, 2, 1, 0, 496, 528] { expect alive(player.press(backspace)) == count }
  expect player.press(backspace) == drawing
}

test "both histories come back after an arrow key that arrived in two pieces" {
  (rest_of_key, replaced) = each(("[C", 1), ("[1;2C", 3))
  var player = Player.new(seed: 3)
  screen = player.press(">>f.>")
  before = player.frame().runs()
  expect screen.contains("generation 31   254 alive")
  expect screen.contains("Still apart: 47 cells differ, in 3 of 16 regions. Flipped at 20.")

  _ = player.press(escape)
  scattered = player.press(rest_of_key)
  expect alive(scattered) == 429 and scattered.contains("Scatter: 25%")

  _ = player.press(backspace.repeat(replaced))
  expect player.frame().runs() == before
  expect screen.contains("Scatter: 30%") and screen.contains("Rule: Life")
  expect player.press("g").contains("generation 20 ")
  expect player.press("g").contains("generation 0   496 alive")
}

test "an open map stays open, and is about the game that came back" {
  set_time_limit(120s)
  var player = Player.new(seed: 3)
  expect player.press(">>f.>mp").contains("Rule: HighLife")
  screen = player.press(backspace)
  expect screen.contains("Rule: Life") and screen.contains("generation 31 ")
  legend = player.finish_map().lines()[9..13].map(line => line.words().last() else "").join(" ")
  expect legend == "640 74 125 889"
}

test "with nothing kept, or in a challenge, Backspace only gives a notice" {
  (keys, notice) = each(("", "No game"), ("\t.d", "No game"), ("9 ", "No game"), ("scf", "Esc"))
  var player = Player.new(seed: 3)
  before = player.press(keys).lines()
  screen = player.press(backspace).lines()
  expect screen[..23] == before[..23] and screen[23] == player.app.notice
  expect screen[23].contains(notice)
}

test "the last 20 games are kept, even through a challenge" {
  var player = Player.new(seed: 3)
  expect alive(player.press("s".repeat(25))) == 561
  _ = player.press("c" + backspace + escape)
  expect alive(player.press(backspace)) == 553
  expect alive(player.press(backspace.repeat(19))) == 517
  expect alive(player.press(backspace)) == 561
}

test "the list of keys has Backspace, and fits" {
  var player = Player.new()
  screen = player.press("?")
  expect screen.contains("Backspace  bring back") and screen.contains("Press any other key")
}
