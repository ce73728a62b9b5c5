// Keys that are held with Alt.
import ./keyboard { alt, application_up, delete, down, escape, held_with, home, left, right, up }
import ./player { Player }

// Returns what terminals send for keys that are held with Alt. Alt-Esc is left out, since its bytes
// are those of Esc pressed twice.
fn alt_keys() -> List<Text> {
  var keys: List<Text> = ["é", right, application_up, home, delete].map(alt)
  for code in 0..128 {
    key = "{Char(u8(code))}"
    if key != escape { keys.push(alt(key)) }
  }

  // These numbers are Alt alone, and with Shift, Ctrl or both.
  for modifiers in [3, 4, 7, 8] {
    for key in [up, down, right, left, home] { keys.push(held_with(modifiers, key)) }
  }

  keys
}

test "a key that's held with Alt does nothing, except close the list of keys" {
  opener = each("", "?")
  var player = Player.new()
  _ = player.press(each("s>f>", "s>f ", "s>m", "s>d", "s>fchf."))
  if opener == "?" { _ = player.press("?x") }  // Listing the keys pauses.
  (screen, sandbox) = (player.frame().runs(), copy player.app.sandbox())
  for key in alt_keys() {
    _ = player.press(opener + key)
    is_same = player.frame().runs() == screen and player.app.sandbox() == sandbox
    expect (key, is_same, player.session.has_quit()) == (key, true, false)
  }
}
