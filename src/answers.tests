// Asking for a challenge's answer.
import ./grid { Cell }
import ./player { Player }

test "the answer can be shown, but doesn't earn a level" {
  var player = Player.new()
  _ = player.press("ca")
  expect player.wait(1s).contains("Answer: the patch is empty")
  expect player.try_flip(player.challenge().solution).contains("Answer")
  expect player.press("c").contains("Challenge 1")
}

test "the answer is in the square that the hints have left" {
  (seed, keys, x, y) = each(
    (24, "chha", 6, 13),
    (24, "cha", 7, 13),
    (24, "ca", 7, 13),
    (24, "cahha", 6, 13),
    (3, "chha", 10, 4),
  )
  var player = Player.new(seed: seed)
  expect player.press(keys).contains("Cursor {x},{y}:")
  expect player.app.experiment().change?.cell == Cell { x, y }
  expect player.wait(1s)
    .contains("Answer: the patch is empty at generation 2. Press c for another.")
}
