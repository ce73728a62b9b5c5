// How the map gets along with the other keys.
import ./grid { Cell }
import ./keyboard { enter, escape, right, tab }
import ./player { Player }
import ./reading { above_footer, footer_line }
import ./rule { Rule }

// Returns a player who has pressed these keys and `m`, and whose map is partly worked out.
fn part_way(keys: Str) -> Player {
  var player = Player.new(seed: 3)
  _ = player.press(keys + "m")
  _ = player.wait(25ms)
  expect player.map().outcome(player.app.cursor()) is not none and not player.map().is_complete()
  player
}

fn has_no_outcomes(player: Player) -> Bool {
  player.map().outcomes.all(row => row.all(outcome => outcome is none))
}

test "m pauses and opens the map, and m again leaves the game as it was" {
  var player = Player.new()
  before = player.press(">f>v")
  expect before.contains("m map")
  screen = player.press(" m")
  expect screen.contains("paused") and screen.contains("Flip here: not worked out yet.")
  expect not player.wait(25ms).contains("not worked out yet")
  expect player.press("m") == before
}

test "the line counts a single cell in the singular" {
  var player = Player.drawing(Player.on(["....", "...."]).grid(), Rule.of([], [0]))
  _ = player.press(".m")
  expect player.finish_map().contains("Flip here: still apart at generation 101, 1 cell differs.")
}

test "the map isn't worked on while it's closed, and goes on from where it was" {
  var player = part_way(">")
  before = player.map()
  _ = player.press(each("m", "m><", "f>g", "m66>"))
  _ = player.wait(100ms)
  _ = player.press("m")
  expect player.map() == before
  _ = player.wait(25ms)
  expect player.map().outcomes != before.outcomes
}

test "a step that leaves the cells the same keeps the map, and the line counts from there" {
  var player = Player.on(["......", ".##...", ".##...", "......", "......", "......"])
  player.aim_at(Cell { x: 1, y: 1 })
  _ = player.press("m")
  expect player.finish_map().contains("Flip here: heals at generation 1.")
  expect player.press(">").contains("Flip here: heals at generation 11.")
}

test "aiming, zooming, resizing, an undo and the keys that change no cells leave the map as it is" {
  var player = part_way(">f>")
  before = player.map()
  keys = each(right, "z", "u", "+", tab, "?x", "d", "h", escape)
  _ = player.press(keys)
  player.session.resize((100, 30))
  _ = player.press("")
  expect player.map() == before
  expect (player.app.sandbox().change is none) == (keys == "u")
}

test "a change of generation, cells or rule keeps the map open, with no outcome from before" {
  (setup, keys) = if each(false, true) {
    (">f>", each(".", ",", ">", "<", "g"))
  } else {
    ("", each("s", "[", "]", "w", "d", "p", "6", "{tab}2"))
  }

  var player = part_way(setup)
  expect player.press(keys).contains("Flip here: not worked out yet.") and has_no_outcomes(player)
  expect player.map().is_about(player.grid(), player.app.sandbox().original.rule, 100)
}

test "l goes through the look-aheads, with no outcome from before" {
  var player = part_way("")
  for look_ahead in [400, 25, 100] {
    expect player.press("l").contains("Map: {look_ahead} generations on")
      and has_no_outcomes(player)
    _ = player.wait(25ms)
  }
}

test "the look-ahead is kept while the map is closed, and for other cells" {
  var player = Player.new()
  _ = player.press("mlms>c" + escape)
  expect player.press("m").contains("Map: 400 generations on")
}

test "with the map closed or in a challenge, its keys give a notice and change nothing else" {
  (setup, key, notice) = if each(false, true) {
    ("m ", each("l", "b", "n", "t"), "Press m")
  } else {
    ("c ", each("m", "l", "b", "n", "t"), "would spoil")
  }

  var player = part_way(">"), without = part_way(">")
  (screen, wanted) = (player.press(setup + key), without.press(setup))
  expect footer_line(screen).contains(notice) and above_footer(screen) == above_footer(wanted)
  for keys in [escape, "m"] { expect player.press(keys) == without.press(keys) }
  expect player.app.sandbox() == without.app.sandbox() and player.app.map() == without.app.map()
}

test "with nothing worked out, b, n and t give a notice, which stays as the map fills in" {
  var player = Player.new()
  screen = player.press("m" + each("b", "n", "t"))
  notice = player.app.notice else panic("no notice")
  expect screen.contains(notice) and screen.contains("Cursor 27,16")
  expect player.wait(25ms).contains(notice)
}

test "a smaller grid gets a map of its own size" {
  var player = part_way(right.repeat(20))
  player.session.resize((42, 16))
  _ = player.press("")
  _ = player.press("w")
  expect player.finish_map().contains("Flip here: heals at generation 1.")
  expect player.map().outcomes.size == 16
}

test "Space, r, f, Enter and v close the map, and then do what they do without it" {
  keys = each(" ", "r", "f", enter, "v")
  var player = part_way(">f>"), without = Player.new(seed: 3)
  expect player.press(keys) == without.press(">f>" + keys)
  expect player.wait(300ms) == without.wait(300ms)
}

test "with the map open, the title and the cursor's line are about the old history" {
  var player = Player.on(["......", "......", ".###..", "......", "......", "......"])
  screen = player.press("f " + each("", "v", "vv") + "m")
  expect screen.contains("generation 0   3 alive") and screen.contains("Cursor 0,0: empty")
}

test "a challenge has no map, and gives free play's back as it was" {
  is_open = each(false, true)
  var player = part_way(">")
  before = player.map()
  _ = player.press(if is_open { "c" } else { "mc" })
  expect not player.press("m").contains("Flip here") and player.app.notice is not none
  _ = player.press("vf r c")
  _ = player.wait(100ms)
  expect player.press(escape).contains("Flip here") == is_open
  if not is_open { _ = player.press("m") }
  expect player.map() == before
}

test "if no challenge is found, the map stays open" {
  var player = part_way("3{tab}23")
  before = player.map()
  expect player.press("c").contains("No challenge was found") and player.map() == before
}
