// Windows of every size, and resizing them.
import ./keyboard { backspace, escape, tab, up }
import ./player { Player }
import ./rule { Neighbors, Rule }

test "a resize keeps the grid, and a new one is at least 16 by 16" {
  var player = Player.new()
  first = player.grid()
  player.session.resize((30, 10))
  _ = player.press("")
  expect player.grid() == first
  _ = player.press(each("s", "w"))
  expect (player.grid().width, player.grid().height) == (16, 16)
}

test "a new grid fills the board exactly" {
  (columns, rows, width, height) = each((80, 24, 54, 32), (43, 17, 17, 18), (120, 40, 94, 64))
  var player = Player.new()
  player.session.resize((columns, rows))
  _ = player.press("")
  expect player.press(each("s", "w")).count("▀") == width * height / 2
  expect (player.grid().width, player.grid().height) == (width, height)
}

// A rule that has all 18 counts fills the grid whatever is flipped, so it has no challenge.
test "no words are cut off in a window of 80 by 24, however long the rule is" {
  set_time_limit(120s)
  counts: List<Neighbors> = [3, 2, 1, 4, 5, 6, 7, 0, 8]
  size = each(1..=17)
  chosen = Rule.of(counts.first_items(size.ceil_div(2)), counts.first_items(size / 2))
  var player = Player.drawing(Player.new().grid(), chosen)
  for keys in ["", ">f>", "v", "d", "m", "z", "c", backspace, "z", "s", "h", ">", "f>", "a>", "?"] {
    expect not player.press(keys).contains("…")
  }

  expect player.press(" ").contains(chosen.notation())
}

test "a screen of any size can be drawn" (columns: u8, rows: u8) {
  var player = Player.new()
  player.session.resize((Int(columns), Int(rows)))
  for keys in ["", ">f>", "z", "?", " m", "z"] { _ = player.press(keys) }
}

test "a challenge can be drawn in a small window" {
  var player = Player.new()
  _ = player.press("cf>")
  for columns in [0, 1, 7, 8, 27, 28, 50] {
    for rows in 0..12 {
      player.session.resize((columns, rows))
      expect player.frame().rows == rows
    }
  }
}

const all_keys = " r.,><g-+fuvzmlbnts[]wdp{tab}0238cha?{escape}{backspace}"

test "no keys leave the cursor off the grid, as time passes and the window changes" (
  choices: [u8; 24],
) {
  set_time_limit(120s)
  var player = Player.new()
  for choice in choices {
    index = Int(choice) % (all_keys.size + 2)
    if index == all_keys.size + 1 { player.session.resize((Int(choice) / 2, Int(choice) / 8)) }
    _ = player.press(if index < all_keys.size { all_keys[index..index + 1] } else { up.repeat(20) })
    _ = player.wait(50ms)
    expect player.grid().has(player.app.cursor())
  }
}
