// The marks of where to look, and how hints narrow them.
import ./grid { Cell }
import ./keyboard { left, shift_right, up }
import ./pictures { square }
import ./player { Player }
import ./preset { Preset }
import ./reading { close_up }

// Returns the cells that are drawn otherwise than in the old history alone, which has no marks.
fn Player.marked(edit self) -> Set<Cell> {
  (plain, shown) = (@glyphs_after("v"), @glyphs_after("vv"))
  Set.of(shown.filter_map((cell, tile) => if plain.get(cell) != tile { cell } else { none }))
}

// The cursor starts on the patch, where it could cover a mark.
const out_of_the_way = shift_right + shift_right

test "at every level the marks make a square around a solution, which a hint makes 5 by 5" {
  var player = Player.new(level: each(1..=11))
  _ = player.press("c")
  (puzzle, solution) = (player.challenge().puzzle, player.challenge().solution)
  var in_reach = square(
    puzzle.patch.x - puzzle.deadline,
    puzzle.patch.y - puzzle.deadline,
    2 * puzzle.deadline + 3,
  )
  expect in_reach.has(solution)
  _ = in_reach.swap_remove(player.app.cursor())  // The cursor covers its mark.
  expect player.marked() == in_reach

  player.aim_at(player.grid().moved(solution, 10, 0))
  _ = player.press("h")
  marked = player.marked()
  expect square(solution.x - 4, solution.y - 4, 5)
    .any(corner => marked == square(corner.x, corner.y, 5))
}

test "the square before a hint is marked on live cells too, where its solutions are" {
  var player = Player.new(seed: 24)
  _ = player.press("c" + out_of_the_way)
  expect player.marked() == square(5, 8, 7)
  for (x, y) in [(5, 10), (5, 11), (6, 13), (6, 14), (7, 13), (7, 14)] {
    expect player.grid().is_alive(Cell { x, y })
    expect player.try_flip(Cell { x, y }).contains("Solved")
    _ = player.press("g")
  }
}

test "a hint marks its whole square on a crowded board, across the edge" {
  var player = Player.new(seed: 20)
  _ = player.press("ppppch" + out_of_the_way)
  expect player.marked() == square(4, 14, 5)
  tiles = player.glyphs_after("")
  expect square(4, 14, 5).count(cell => tiles.get(cell) is some("▒▒" | "@@")) == 22
  expect tiles.get(Cell { x: 8, y: 1 }) == "@@" and tiles.get(Cell { x: 8, y: 2 }) == "@@"
  expect player.try_flip(Cell { x: 8, y: 0 }).contains("Solved")
}

test "a hint is marked on the patch too" {
  var player = Player.new(seed: 60)
  _ = player.press("ppppch" + out_of_the_way)
  expect player.marked() == square(13, 11, 5)
  expect player.glyphs_after("").get(Cell { x: 13, y: 15 }) == "@@"
  expect player.try_flip(Cell { x: 13, y: 15 }).contains("Solved")
}

test "a magnified board is marked in full" {
  var player = Player.new(seed: 24)
  player.session.resize((134, 40))

  // Row 11 is the top of the hint, and each cell is four characters wide and two high.
  for line in close_up(player.press("ch"), Cell { x: 0, y: 2 * 11 }, 24, 2) {
    expect line == "        ████. . ▒▒▒▒▒▒▒▒. . ::::········    ████"
  }
}

test "a hint stays as it is, and is only marked at generation 0" {
  var player = Player.new(seed: 24)
  (keys, hint) = each(("ch", square(3, 11, 5)), ("chh", square(4, 12, 3)))
  _ = player.press(keys)
  expect player.marked() == hint
  expect not player.press(".").contains("where to look") and player.marked().is_empty()
  _ = player.press(",")
  expect player.marked() == hint
}

test "a second hint drops the first's outer ring, and later ones change nothing" {
  var player = Player.new(seed: 16)
  _ = player.press("ch")
  expect player.marked() == square(15, 7, 5)
  screen = player.press("h")
  expect player.marked() == square(16, 8, 3)
  expect screen.contains("Cursor 14,9:") and screen.contains("6 flips work. Tries: 0")
  for _ in 0..2 { expect player.press("h") == screen }
}

test "a second hint is a corner of the first, if no flip in the middle works" {
  var player = Player.new(seed: 3)
  _ = player.press("ch" + out_of_the_way)
  expect player.marked() == square(10, 0, 5)
  for cell in square(11, 1, 3) { expect player.try_flip(cell).contains("Missed") }
  _ = player.press("h" + out_of_the_way)
  expect player.marked() == square(10, 2, 3)
  expect player.try_flip(Cell { x: 10, y: 4 }).contains("Solved")
}

test "a second hint wraps at the edge" {
  var player = Player.new(seed: 3)
  expect player.press("ppp").contains("Amoeba")
  _ = player.press("chh" + out_of_the_way)
  expect player.marked() == square(18, 14, 3)
}

test "after a second hint, any flip that works earns the level, marked or not" {
  var player = Player.new(seed: 16)
  _ = player.press("chhhh")
  expect player.try_flip(Cell { x: each(17, 15), y: 9 })
    .contains("Solved: the patch is empty at generation 2. Press c for another.")
  expect player.press("c").contains("Challenge 2")
}

test "a second hint drops a missed flip, and stays until the next challenge" {
  var player = Player.new(seed: 24)
  _ = player.press("ch")
  expect player.try_flip(Cell { x: 4, y: 12 }).contains("Missed")
  screen = player.press("vh")
  expect screen.contains("generation 0 ") and screen.contains("paused")
  expect screen.contains("Showing both histories") and player.app.experiment().change is none
  expect screen.contains("Cursor 4,12:") and screen.contains("Tries: 1")

  // The cursor covers its mark.
  expect player.marked() == square(4, 12, 3).difference(Set.of([player.app.cursor()]))
  expect player.try_flip(Cell { x: 4, y: 12 }).contains("Missed")
  _ = player.press("u{left}")
  expect player.marked() == square(4, 12, 3)

  expect player.try_flip(Cell { x: 6, y: 13 }).contains("Solved")
  expect player.press("c" + out_of_the_way).contains("Challenge 2")
  expect player.marked() == square(7, 5, 9)
  _ = player.press("h")
  expect player.marked() == square(10, 6, 5)
  _ = player.press("h")
  expect player.marked() == square(11, 7, 3)
}

// With this seed, the patch has a live cell at 8,12 and an empty one at 8,11.
test "a cell that's flipped to life in the patch isn't drawn like one that was alive already" {
  var player = Player.new(seed: 24)
  _ = player.press("ch")
  _ = player.try_flip(Cell { x: 8, y: 11 })
  tiles = player.glyphs_after(out_of_the_way)
  expect tiles.get(Cell { x: 8, y: 11 }) != tiles.get(Cell { x: 8, y: 12 })
}

test "a cell that's flipped to death in the patch isn't drawn like one outside it" {
  var player = Player.new(seed: 24)
  _ = player.press("c")
  drawn = [Cell { x: 8, y: 12 }, Cell { x: 5, y: 10 }].map(cell => {
    expect player.press(up).contains("generation 0 ") and player.grid().is_alive(cell)
    _ = player.try_flip(cell)
    player.glyphs_after(out_of_the_way).get(cell) else panic("it isn't on the board")
  })

  expect drawn[0] != drawn[1]
}

table Aiming | keys: Str {
  hint       | "h"
  flip       | "f.g"
  undo_flip  | "u"
  look_ahead | ".,"
  nudge      | "{left}{up}"
  stride     | shift_right
}

test "the board tells apart the square, live cells and the patch, in any challenge" (
  seed: u8,
  preset: Preset,
  level: u8,
  steps: [Aiming; 4],
) {
  set_time_limit(120s)
  var player = Player.new(seed: seed, level: 1 + level % 12)
  _ = player.press("p".repeat(Int(preset)) + "c")
  if player.app.round is none { return }

  for step in steps {
    tiles = player.glyphs_after(step.keys)
    round = player.app.round else panic("no challenge")
    puzzle = round.puzzle()
    var meanings = Map<Text, (Bool, Bool, Bool)>()
    for cell, tile in tiles {
      if cell == player.app.cursor() or cell == round.attempt.experiment.change?.cell { continue }
      facts = (round.is_marked(cell), puzzle.start.value.is_alive(cell), puzzle.is_in_patch(cell))
      expect meanings.get_or_insert(tile, facts) == facts
    }
  }
}

test "the legend explains each mark, and leaves room for the cursor's line" {
  var player = Player.new()
  screen = player.press("c")
  expect screen.contains("Marks of where to look:") and screen.contains("Cursor ")
  expect screen.contains("▒▒ alive  @@ in patch") and screen.contains(".  empty  :: in patch")
}

test "the legend explains the patch's cells, at the start of a challenge and after it" {
  var player = Player.new()
  screen = player.press(each("c", "c."))
  expect screen.contains("## #+ ·- in the patch") and screen.contains("Cursor ")
}
