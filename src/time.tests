// Running, rewinding and stepping through time.
import ./player { Player }
import ./rule { life }

test "Space runs and pauses, at the chosen speed" {
  var player = Player.new()
  start = player.grid()
  _ = player.press(" ")
  _ = player.wait(1s)
  _ = player.press(" ")
  _ = player.wait(1s)
  expect player.grid() == start.after(life, 10)
  _ = player.press("+++++ ")
  _ = player.wait(1s)
  expect player.grid() == start.after(life, 50)
}

test "r runs backward, and stops at the start" {
  var player = Player.new()
  start = player.grid()
  expect player.press(">>r").contains("generation 20 ")
  expect player.wait(500ms).contains("generation 15 ") and player.grid() == start.after(life, 15)
  screen = player.wait(2s)
  expect screen.contains("generation 0 ") and screen.contains("paused") and player.grid() == start
}

test "steps and jumps move along the timeline" {
  var player = Player.new()
  expect player.press(">>>..,<").contains("generation 21 ")
  expect player.press("g").contains("0 ●──")
  expect player.press(",<").contains("generation 0 ")
  expect player.press(">>>..").contains("━━● 32")
}

test "g goes back to the flip, and then to the start" {
  var player = Player.new()
  expect player.press(">f>>").contains("◆")
  expect player.press("g").contains("generation 10 ")
  expect player.press("g").contains("generation 0 ")
}
