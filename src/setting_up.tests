// Choosing free play's rule and cells.
import ./keyboard { right, tab }
import ./player { Player }
import ./rule { Rule }
import ./view { room_in }

test "digits change the rule, and the same start runs again" {
  var player = Player.new()
  start = player.grid()
  screen = player.press(">f>6")
  expect screen.contains("Rule: HighLife") and screen.contains("> birth    ···3··6··")
  expect screen.contains("generation 0 ") and player.app.experiment().change is none
  expect player.press("{tab}2089").contains("> survival 0··3····8")
  expect player.press(">").contains("Rule: your own")
  expect player.grid() == start.after(Rule.of([3, 6], [0, 3, 8]), 10)
}

test "Tab goes from birth to survival and back" {
  var player = Player.new()
  expect player.press("{tab}{tab}1").contains("> birth    ·1·3·····")
}

test "p goes through the presets, and comes back to Life" {
  var player = Player.new()
  expect player.press("pp").contains("Rule: Day & Night")
  expect player.press("pppppp").contains("Rule: Life")
}

test "the density goes from none to all" {
  var player = Player.new()
  expect player.press("[".repeat(7)).contains("Scatter: 0%") and player.grid().population() == 0
  expect player.press("]".repeat(21)).contains("Scatter: 100%")
  expect player.grid().population() == 54 * 32
}

test "s scatters new cells, on a grid that fits the window" {
  var player = Player.new()
  first = player.grid()
  expect player.press("").contains("{first.population()} alive")
  _ = player.press("s")
  expect player.grid() != first

  player.session.resize((100, 30))
  _ = player.press("s")
  expect (player.grid().width, player.grid().height) == room_in(100, 30)
}

test "cells are drawn by hand, but only at the start" {
  var player = Player.new()
  expect player.press("wd{right}d{right}d>").contains(" 3 alive")
  screen = player.press("d")
  expect screen.contains("drawn at generation 0") and screen.contains("generation 10   3 alive")
  expect not player.press("g").contains("drawn at")
}
