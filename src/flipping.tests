// Aiming and flipping in free play, and how the two histories are drawn.
import ./grid { Cell }
import ./keyboard { right, shift_left, up }
import ./palette { Look }
import ./player { Player }
import ./reading { board_of, close_up }

const blinker = ["......", "......", ".###..", "......", "......", "......"]

fn blinker_part(screen: Str) -> List<Text> { close_up(screen, Cell { x: 0, y: 0 }, 6, 6) }

test "the cursor wraps, and Shift moves it further" {
  var player = Player.on(blinker)
  expect player.press(up).contains("Cursor 0,5: empty")
  expect player.press(up.repeat(3) + shift_left).contains("Cursor 1,2: alive")
}

test "after a flip both histories run, and their disagreements are marked" {
  var player = Player.on(blinker)
  player.session.resize((80, 14))  // A taller board would magnify the grid.
  _ = player.press("z" + up.repeat(5) + right + "f")
  expect blinker_part(player.wait(100ms)) == [
    ". . .       ",
    ". ++--      ",
    ". ++██      ",
    "    ██      ",
    "            ",
    "            ",
  ]
  expect blinker_part(player.press("v"))[1] == "    ██      "
  expect blinker_part(player.press("v"))[1] == "  ██        "
  expect blinker_part(player.press("vu"))[1] == "    ██      "
}

test "the overview colors two cells in each character" {
  var player = Player.on(blinker)
  _ = player.press(up.repeat(5) + right + "f")
  _ = player.wait(100ms)
  top_row = board_of(player.frame())[0].map(((_, style)) => style)
  expect top_row[..4].map(style => style.background)
    == [Look.in_reach, :only_new, :only_old, :dead].map(look => look.color)
  expect top_row[1].color == Look.in_reach.color
}

test "a close-up is magnified if there's room" {
  var player = Player.on(blinker)
  expect blinker_part(player.press("z"))[4..] == ["    ████████", "    ████████"]
}

test "a close-up scrolls to keep the cursor in view" {
  var player = Player.new()
  _ = player.press("z")
  for _ in 0..60 { expect player.press(up + right).contains("[]") }
}

test "the title counts the live cells of the history that's showing alone" {
  var player = Player.on(blinker)
  _ = player.press(up.repeat(5) + right + "f.")
  expect player.press("v").contains("generation 1   3 alive")
  expect player.press("v").contains("generation 1   4 alive")
}

test "the cursor's line is about the history that's showing alone" {
  var player = Player.on(blinker)
  _ = player.press(up.repeat(5) + right + "f ")
  expect player.press("v").contains("Cursor 1,1: empty")
  expect player.press("v").contains("Cursor 1,1: alive")
}

test "the legend says which histories are showing, and what each glyph means" {
  var player = Player.new()
  screen = player.press("")
  expect screen.contains("Showing both histories")
  expect screen.contains("██ alive in both") and screen.contains(".  in the flip's reach")
  expect screen.contains("++ only in the new") and screen.contains("-- only in the old")
  expect player.press("v").contains("Showing the old history")
  expect player.press("v").contains("Showing the new history")
}

test "a change is called healed once the grids are identical, and not before" {
  var player = Player.on(blinker)
  expect player.press(">" + up + "f").contains("Still apart: 1 cell differs, in 1 of 16 regions.")
  screen = player.press("...")
  expect screen.contains("Healed: the grids are identical since generation 11.")
  expect screen.contains("0│▁___")
  expect not player.press("g").contains("Healed")
  expect player.press(",").contains("The flip is still to come, at generation 10.")
}
