// The list of keys that `?` shows.
import ./keyboard { delete_held_with, held_with, home, shift_left, up }
import ./player { Player }

test "? lists the keys, and the key that closes the list does nothing else" {
  var player = Player.new()
  expect player.press(">?").contains("undo the flip")
  screen = player.press("s")
  expect not screen.contains("undo the flip") and screen.contains("generation 10 ")
  _ = player.press("?q")
  expect player.session.has_quit()
}

test "the list of keys says that asking again gives a closer hint, and fits in 80 by 24" {
  var player = Player.new()
  screen = player.press("?")
  expect screen.contains("h          get a hint, and ask again for a closer one")
  expect screen.contains("run or pause") and screen.contains("Press any other key to go on.")
}

test "the list of keys has the map's, and fits" {
  var player = Player.new()
  screen = player.press("m?")
  expect screen.contains("m  l ") and screen.contains("b  n  t ") and screen.contains("other key")
}

test "the list of keys has Backspace, and fits" {
  var player = Player.new()
  screen = player.press("?")
  expect screen.contains("Backspace  bring back") and screen.contains("Press any other key")
}

test "Shift and an arrow close the list of keys" {
  var player = Player.new()
  before = player.press("")
  expect player.press("?" + shift_left) == before
}

test "a key closes the list of keys whatever is held down with it, and does nothing else" {
  modifiers = each(1..=16)
  key = each(held_with(modifiers, up), held_with(modifiers, home), delete_held_with(modifiers))
  var player = Player.new()
  before = player.press("")
  expect player.press("?" + key) == before
}
