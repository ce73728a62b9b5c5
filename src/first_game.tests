// The example in README.md.
import ./player { Player }
import ./reading { status_line }

test "the first game ends on the line that README.md shows, however long each step is left to run" {
  time = each(0s, 1s, 3s)
  var player = Player.new(seed: 3)
  _ = player.press(" ")
  _ = player.wait(time)
  _ = player.press("r")
  expect player.wait(time + 1s).contains("generation 0   496 alive   paused")
  _ = player.press("f")
  _ = player.wait(time)
  expect status_line(player.press("g>"))
    == "Still apart: 75 cells differ, in 4 of 16 regions. Flipped at 0."
}
