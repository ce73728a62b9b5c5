// Whole maps whose outcomes and rankings are known, at 80 by 24 with `--seed 3`.
import ./grid { Cell }
import ./keyboard { down, escape, left, right }
import ./player { Player }
import ./reading { above_footer, close_up, footer_line, map_counts, status_line }

const to_generation_100 = ">>>>>>>>>>"

fn with_map(keys: Str) -> Player {
  var player = Player.new(seed: 3)
  _ = player.press(keys + "m")
  _ = player.finish_map()
  player
}

fn Player.expect_at(edit self, keys: Str, cursor: Str, forecast: Str) {
  screen = @press(keys)
  expect screen.contains("Cursor {cursor}:") and status_line(screen) == "Flip here: {forecast}."
}

test "Life at generation 100 is mapped and ranked" {
  set_time_limit(120s)
  var player = with_map(to_generation_100)
  expect map_counts(player.press("")) == "1,100 43 219 366 0"
  player.expect_at("", "27,16", "taken over at generation 200, 256 cells differ")
  player.expect_at("b", "37,20", "taken over at generation 200, 378 cells differ")
  player.expect_at("n", "37,21", "taken over at generation 200, 378 cells differ")
  player.expect_at("n", "29,23", "taken over at generation 200, 374 cells differ")
  player.expect_at("t", "52,9", "heals at generation 138")
  player.aim_at(Cell { x: 45, y: 31 })
  expect player.press("n").contains("Cursor 37,20:")
}

test "the slowest flip heals when the map said, and the map is still there afterward" {
  set_time_limit(120s)
  var player = with_map(to_generation_100)
  expect status_line(player.press("tf>>>.......")).starts_with("Still apart")
  expect status_line(player.press("."))
    == "Healed: the grids are identical since generation 138. Flipped at 100."
  expect map_counts(player.press("gm")) == "1,100 43 219 366 0"
}

test "a longer and a shorter look-ahead" {
  set_time_limit(300s)
  var player = with_map(to_generation_100)
  _ = player.press("l")
  expect map_counts(player.finish_map()) == "1,100 54 27 547 0"
  player.expect_at("t", "21,4", "heals at generation 321")
  _ = player.press("l")
  expect map_counts(player.finish_map()) == "1,100 39 589 0 0"
  player.aim_at(Cell { x: 27, y: 16 })
  player.expect_at("", "27,16", "still apart at generation 125, 38 cells differ")
}

test "the map ignores a flip, and keeps it" {
  set_time_limit(120s)
  var player = with_map(to_generation_100 + "f .")
  screen = player.press("")
  expect screen.contains("generation 101   114 alive")
    and map_counts(screen) == "1,117 40 226 345 0"
  player.expect_at("t", "28,11", "heals at generation 201")
  expect status_line(player.press("m" + to_generation_100 + ","))
    == "Taken over: 256 cells differ, across most of the grid. Flipped at 100."
}

test "a block, in Life and then with birth on one neighbor" {
  set_time_limit(300s)
  var player = with_map("wd{right}d{down}d{left}d")
  expect map_counts(player.press("")) == "1,700 0 28 0 0"
  player.expect_at("", "27,17", "heals at generation 1")
  expect map_counts(player.press("1")) == "0 0 0 0 1,728"
  expect map_counts(player.finish_map()) == "0 0 0 1,728 0"
  player.expect_at("t", "27,17", "taken over at generation 100, 844 cells differ")
  expect player.press("").contains("No flip that heals")
}

test "two cells that touch across the edge" {
  var player = with_map("w" + right.repeat(27) + down.repeat(16) + "d{left}d")
  expect map_counts(player.press("")) == "1,710 12 6 0 0"
  for (key, cursor) in [("b", "0,1"), ("n", "53,1"), ("n", "0,31"), ("n", "53,31")] {
    player.expect_at(key, cursor, "still apart at generation 100, 4 cells differ")
  }

  // The close-up has the cursor, at 53,31, in its middle.
  expect close_up(player.press("z"), Cell { x: 11, y: 7 }, 6, 5) == [
    ". o o o o . ",
    ". o []+ o . ",
    ". + .█.█+ . ",
    ". o + + o . ",
    ". o o o o . ",
  ]
}

test "a challenge keeps a complete map for afterward" {
  set_time_limit(120s)
  var player = with_map(to_generation_100)
  before = player.press("")
  challenge = player.press("c")
  for key in ["m", "l", "b", "n", "t"] {
    screen = player.press(key)
    expect above_footer(screen) == above_footer(challenge)
    expect footer_line(screen).contains("would spoil")
  }

  expect player.press(escape) == before
}
