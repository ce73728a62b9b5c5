import ./board { Look }
import ./challenge { Puzzle }
import ./grid { Cell }
import ./keyboard {
  alt, application_up, backspace, delete, delete_held_with, down, escape, held_with, home, left,
  right, shift_left, shift_right, tab, up,
}
import ./player { Player }
import ./preset { Preset }
import ./reading { board_of, briefing_lines, close_up }
import ./rule { Neighbors, Rule, life }

test "Space runs and pauses, at the chosen speed" {
  var player = Player.new()
  start = player.grid()
  _ = player.press(" ")
  _ = player.wait(1s)
  _ = player.press(" ")
  _ = player.wait(1s)
  expect player.grid() == start.after(life, 10)
  _ = player.press("+++++ ")
  _ = player.wait(1s)
  expect player.grid() == start.after(life, 50)
}

test "r runs backward, and stops at the start" {
  var player = Player.new()
  start = player.grid()
  expect player.press(">>r").contains("generation 20 ")
  expect player.wait(500ms).contains("generation 15 ") and player.grid() == start.after(life, 15)
  screen = player.wait(2s)
  expect screen.contains("generation 0 ") and screen.contains("paused") and player.grid() == start
}

test "steps and jumps move along the timeline" {
  var player = Player.new()
  expect player.press(">>>..,<").contains("generation 21 ")
  expect player.press("g").contains("0 ●──")
  expect player.press(",<").contains("generation 0 ")
  expect player.press(">>>..").contains("━━● 32")
}

const blinker = ["......", "......", ".###..", "......", "......", "......"]

fn blinker_part(screen: Str) -> List<Text> { close_up(screen, Cell { x: 0, y: 0 }, 6, 6) }

test "the cursor wraps, and Shift moves it further" {
  var player = Player.on(blinker)
  expect player.press(up).contains("Cursor 0,5: empty")
  expect player.press(up.repeat(3) + shift_left).contains("Cursor 1,2: alive")
}

test "after a flip both histories run, and their disagreements are marked" {
  var player = Player.on(blinker)
  player.session.resize((80, 14))  // A taller board would magnify the grid.
  _ = player.press("z" + up.repeat(5) + right + "f")
  expect blinker_part(player.wait(100ms)) == [
    ". . .       ",
    ". ++--      ",
    ". ++██      ",
    "    ██      ",
    "            ",
    "            ",
  ]
  expect blinker_part(player.press("v"))[1] == "    ██      "
  expect blinker_part(player.press("v"))[1] == "  ██        "
  expect blinker_part(player.press("vu"))[1] == "    ██      "
}

test "the title counts the live cells of the history that's showing alone" {
  var player = Player.on(blinker)
  _ = player.press(up.repeat(5) + right + "f.")
  expect player.press("v").contains("generation 1   3 alive")
  expect player.press("v").contains("generation 1   4 alive")
}

test "the cursor's line is about the history that's showing alone" {
  var player = Player.on(blinker)
  _ = player.press(up.repeat(5) + right + "f ")
  expect player.press("v").contains("Cursor 1,1: empty")
  expect player.press("v").contains("Cursor 1,1: alive")
}

test "a close-up is magnified if there's room" {
  var player = Player.on(blinker)
  expect blinker_part(player.press("z"))[4..] == ["    ████████", "    ████████"]
}

test "the overview colors two cells in each character" {
  var player = Player.on(blinker)
  _ = player.press(up.repeat(5) + right + "f")
  _ = player.wait(100ms)
  top_row = board_of(player.frame())[0].map(((_, style)) => style)
  expect top_row[..4].map(style => style.background)
    == [Look.in_reach, :only_new, :only_old, :dead].map(look => look.color)
  expect top_row[1].color == Look.in_reach.color
}

test "a change is called healed once the grids are identical, and not before" {
  var player = Player.on(blinker)
  expect player.press(">" + up + "f").contains("Still apart: 1 cell differs, in 1 of 16 regions.")
  screen = player.press("...")
  expect screen.contains("Healed: the grids are identical since generation 11.")
  expect screen.contains("0│▁___")
  expect not player.press("g").contains("Healed")
  expect player.press(",").contains("The flip is still to come, at generation 10.")
}

test "g goes back to the flip, and then to the start" {
  var player = Player.new()
  expect player.press(">f>>").contains("◆")
  expect player.press("g").contains("generation 10 ")
  expect player.press("g").contains("generation 0 ")
}

test "a close-up scrolls to keep the cursor in view" {
  var player = Player.new()
  _ = player.press("z")
  for _ in 0..60 { expect player.press(up + right).contains("[]") }
}

test "digits change the rule, and the same start runs again" {
  var player = Player.new()
  start = player.grid()
  screen = player.press(">f>6")
  expect screen.contains("Rule: HighLife") and screen.contains("> birth    ···3··6··")
  expect screen.contains("generation 0 ") and player.app.experiment().change is none
  expect player.press("{tab}2089").contains("> survival 0··3····8")
  expect player.press(">").contains("Rule: your own")
  expect player.grid() == start.after(Rule.of([3, 6], [0, 3, 8]), 10)
}

test "p goes through the presets, and comes back to Life" {
  var player = Player.new()
  expect player.press("pp").contains("Rule: Day & Night")
  expect player.press("pppppp").contains("Rule: Life")
}

test "the density goes from none to all" {
  var player = Player.new()
  expect player.press("[".repeat(7)).contains("Scatter: 0%") and player.grid().population() == 0
  expect player.press("]".repeat(21)).contains("Scatter: 100%")
  expect player.grid().population() == 54 * 32
}

test "cells are drawn by hand, but only at the start" {
  var player = Player.new()
  expect player.press("wd{right}d{right}d>").contains(" 3 alive")
  screen = player.press("d")
  expect screen.contains("drawn at generation 0") and screen.contains("generation 10   3 alive")
  expect not player.press("g").contains("drawn at")
}

test "a challenge is missed, solved, and followed by a harder one" {
  var player = Player.new()
  var screen = player.press("c")
  expect screen.contains("Challenge 1") and screen.contains("Rule: B3/S23")
  expect screen.contains("is empty") and screen.contains("at generation 2.")
  expect player.press(">").contains("With no flip: the patch isn't empty at generation 2.")

  far_away = player.grid().moved(player.challenge().puzzle.patch, 13, 8)
  expect player.try_flip(far_away).contains("Missed")
  screen = player.try_flip(player.challenge().solution)
  expect screen.contains("Solved") and screen.contains("Tries: 2") and screen.contains("paused")
  expect player.glyphs_after("").all((_, tile) => not tile.contains("#"))
  expect player.press("c").contains("Challenge 2")
}

// Tries every flip, and counts those that leave the patch as asked.
fn flips_that_work(puzzle: Puzzle) -> Int {
  square(0, 0, challenge.width).count(flip => {
    end = puzzle.start.value.flipped(flip).after(puzzle.rule, puzzle.deadline)
    square(puzzle.patch.x, puzzle.patch.y, 3).any(cell => end.is_alive(cell))
      == (puzzle.goal is :alive)
  })
}

test "from 1 to 20 flips solve each of a preset's challenges, and the panel says how many" {
  set_time_limit(120s)
  preset = each(Preset.all)
  var player = Player.new(seed: 3), counts = List<Int>()
  _ = player.press("p".repeat(Int(preset)))
  for level in 1..=13 {
    screen = player.press("c")
    count = flips_that_work(player.challenge().puzzle)
    expect screen.contains("Challenge {level}\n") and 1 <= count <= 20
    expect screen.contains(" {count.with_noun("flip works", "flips work")}. Tries: 0")
    counts.push(count)
    player.aim_at(player.challenge().solution)
    expect player.press("f>>").contains("Solved")
  }

  if preset is :amoeba { expect counts[..3] == [6, 7, 6] }
}

test "the answer can be shown, but doesn't earn a level" {
  var player = Player.new()
  _ = player.press("ca")
  expect player.wait(1s).contains("Answer: the patch is empty")
  expect player.try_flip(player.challenge().solution).contains("Answer")
  expect player.press("c").contains("Challenge 1")
}

test "the shade always covers a solution, and a hint narrows it" {
  var player = Player.new(level: each(1..=6))
  _ = player.press("c")
  for keys in ["", "h"] {
    _ = player.press(keys)
    round = player.app.round else panic("no challenge")
    expect round.is_worth_trying(player.challenge().solution)
    row = List.filled_by(challenge.width, x => Cell { x, y: player.challenge().solution.y })
    shaded = row.count(cell => round.is_worth_trying(cell))
    expect shaded == if keys == "h" { 5 } else { 2 * player.app.level + 5 }
  }
}

// Returns the cells that are drawn otherwise than in the old history alone, which has no marks.
fn Player.marked(edit self) -> Set<Cell> {
  (plain, shown) = (@glyphs_after("v"), @glyphs_after("vv"))
  Set.of(shown.filter_map((cell, tile) => if plain.get(cell) != tile { cell } else { none }))
}

// Returns the square of this side whose top left is at x, y. It wraps around the edges.
fn square(x: Int, y: Int, side: Size) -> Set<Cell> {
  Set.of(List.filled_by(side * side, i => Cell {
    x: (x + i % side).floor_mod(challenge.width),
    y: (y + i / side).floor_mod(challenge.height),
  }))
}

// The cursor starts on the patch, where it could cover a mark.
const out_of_the_way = shift_right + shift_right

test "a hint marks its whole square on a crowded board, across the edge" {
  var player = Player.new(seed: 20)
  _ = player.press("ppppch" + out_of_the_way)
  expect player.marked() == square(4, 14, 5)
  tiles = player.glyphs_after("")
  expect square(4, 14, 5).count(cell => tiles.get(cell) is some("▒▒" | "@@")) == 22
  expect tiles.get(Cell { x: 8, y: 1 }) == "@@" and tiles.get(Cell { x: 8, y: 2 }) == "@@"
  expect player.try_flip(Cell { x: 8, y: 0 }).contains("Solved")
}

test "the square before a hint is marked on live cells too, where its solutions are" {
  var player = Player.new(seed: 24)
  _ = player.press("c" + out_of_the_way)
  expect player.marked() == square(5, 8, 7)
  for (x, y) in [(5, 10), (5, 11), (6, 13), (6, 14), (7, 13), (7, 14)] {
    expect player.grid().is_alive(Cell { x, y })
    expect player.try_flip(Cell { x, y }).contains("Solved")
    _ = player.press("g")
  }
}

test "a hint is marked on the patch too" {
  var player = Player.new(seed: 60)
  _ = player.press("ppppch" + out_of_the_way)
  expect player.marked() == square(13, 11, 5)
  expect player.glyphs_after("").get(Cell { x: 13, y: 15 }) == "@@"
  expect player.try_flip(Cell { x: 13, y: 15 }).contains("Solved")
}

// With this seed, the patch has a live cell at 8,12 and an empty one at 8,11.
test "a cell that's flipped to life in the patch isn't drawn like one that was alive already" {
  var player = Player.new(seed: 24)
  _ = player.press("ch")
  _ = player.try_flip(Cell { x: 8, y: 11 })
  tiles = player.glyphs_after(out_of_the_way)
  expect tiles.get(Cell { x: 8, y: 11 }) != tiles.get(Cell { x: 8, y: 12 })
}

test "a cell that's flipped to death in the patch isn't drawn like one outside it" {
  var player = Player.new(seed: 24)
  _ = player.press("c")
  drawn = [Cell { x: 8, y: 12 }, Cell { x: 5, y: 10 }].map(cell => {
    expect player.press(up).contains("generation 0 ") and player.grid().is_alive(cell)
    _ = player.try_flip(cell)
    player.glyphs_after(out_of_the_way).get(cell) else panic("it isn't on the board")
  })

  expect drawn[0] != drawn[1]
}

test "a hint stays as it is, and is only marked at generation 0" {
  var player = Player.new(seed: 24)
  (keys, hint) = each(("ch", square(3, 11, 5)), ("chh", square(4, 12, 3)))
  _ = player.press(keys)
  expect player.marked() == hint
  expect not player.press(".").contains("where to look") and player.marked().is_empty()
  _ = player.press(",")
  expect player.marked() == hint
}

test "a second hint drops the first's outer ring, and later ones change nothing" {
  var player = Player.new(seed: 16)
  _ = player.press("ch")
  expect player.marked() == square(15, 7, 5)
  screen = player.press("h")
  expect player.marked() == square(16, 8, 3)
  expect screen.contains("Cursor 14,9:") and screen.contains("6 flips work. Tries: 0")
  for _ in 0..2 { expect player.press("h") == screen }
}

test "a second hint is a corner of the first, if no flip in the middle works" {
  var player = Player.new(seed: 3)
  _ = player.press("ch" + out_of_the_way)
  expect player.marked() == square(10, 0, 5)
  for cell in square(11, 1, 3) { expect player.try_flip(cell).contains("Missed") }
  _ = player.press("h" + out_of_the_way)
  expect player.marked() == square(10, 2, 3)
  expect player.try_flip(Cell { x: 10, y: 4 }).contains("Solved")
}

test "after a second hint, any flip that works earns the level, marked or not" {
  var player = Player.new(seed: 16)
  _ = player.press("chhhh")
  expect player.try_flip(Cell { x: each(17, 15), y: 9 })
    .contains("Solved: the patch is empty at generation 2. Press c for another.")
  expect player.press("c").contains("Challenge 2")
}

test "a second hint drops a missed flip, and stays until the next challenge" {
  var player = Player.new(seed: 24)
  _ = player.press("ch")
  expect player.try_flip(Cell { x: 4, y: 12 }).contains("Missed")
  screen = player.press("vh")
  expect screen.contains("generation 0 ") and screen.contains("paused")
  expect screen.contains("Showing both histories") and player.app.experiment().change is none
  expect screen.contains("Cursor 4,12:") and screen.contains("Tries: 1")

  // The cursor covers its mark.
  expect player.marked() == square(4, 12, 3).difference(Set.of([player.app.cursor]))
  expect player.try_flip(Cell { x: 4, y: 12 }).contains("Missed")
  _ = player.press("u{left}")
  expect player.marked() == square(4, 12, 3)

  expect player.try_flip(Cell { x: 6, y: 13 }).contains("Solved")
  expect player.press("c" + out_of_the_way).contains("Challenge 2")
  expect player.marked() == square(7, 5, 9)
  _ = player.press("h")
  expect player.marked() == square(10, 6, 5)
  _ = player.press("h")
  expect player.marked() == square(11, 7, 3)
}

test "the answer is in the square that the hints have left" {
  (seed, keys, x, y) = each(
    (24, "chha", 6, 13),
    (24, "cha", 7, 13),
    (24, "ca", 7, 13),
    (24, "cahha", 6, 13),
    (3, "chha", 10, 4),
  )
  var player = Player.new(seed: seed)
  expect player.press(keys).contains("Cursor {x},{y}:")
  expect player.app.experiment().change?.cell == Cell { x, y }
  expect player.wait(1s)
    .contains("Answer: the patch is empty at generation 2. Press c for another.")
}

test "a second hint wraps at the edge" {
  var player = Player.new(seed: 3)
  expect player.press("ppp").contains("Amoeba")
  _ = player.press("chh" + out_of_the_way)
  expect player.marked() == square(18, 14, 3)
}

test "the legend explains each mark, and leaves room for the cursor's line" {
  var player = Player.new()
  screen = player.press("c")
  expect screen.contains("Marks of where to look:") and screen.contains("Cursor ")
  expect screen.contains("▒▒ alive  @@ in patch") and screen.contains(".  empty  :: in patch")
}

test "the legend explains the patch's cells, at the start of a challenge and after it" {
  var player = Player.new()
  screen = player.press(each("c", "c."))
  expect screen.contains("## #+ ·- in the patch") and screen.contains("Cursor ")
}

test "the legend says which histories are showing, and what each glyph means" {
  var player = Player.new()
  screen = player.press("")
  expect screen.contains("Showing both histories")
  expect screen.contains("██ alive in both") and screen.contains(".  in the flip's reach")
  expect screen.contains("++ only in the new") and screen.contains("-- only in the old")
  expect player.press("v").contains("Showing the old history")
  expect player.press("v").contains("Showing the new history")
}

test "a magnified board is marked in full" {
  var player = Player.new(seed: 24)
  player.session.resize((134, 40))

  // Row 11 is the top of the hint, and each cell is four characters wide and two high.
  for line in close_up(player.press("ch"), Cell { x: 0, y: 2 * 11 }, 24, 2) {
    expect line == "        ████. . ▒▒▒▒▒▒▒▒. . ::::········    ████"
  }
}

test "at every level the marks make a square around a solution, which a hint makes 5 by 5" {
  var player = Player.new(level: each(1..=11))
  _ = player.press("c")
  (puzzle, solution) = (player.challenge().puzzle, player.challenge().solution)
  var in_reach = square(
    puzzle.patch.x - puzzle.deadline,
    puzzle.patch.y - puzzle.deadline,
    2 * puzzle.deadline + 3,
  )
  expect in_reach.has(solution)
  _ = in_reach.swap_remove(player.app.cursor)  // The cursor covers its mark.
  expect player.marked() == in_reach

  player.aim_at(player.grid().moved(solution, 10, 0))
  _ = player.press("h")
  marked = player.marked()
  expect square(solution.x - 4, solution.y - 4, 5)
    .any(corner => marked == square(corner.x, corner.y, 5))
}

table Aiming | keys: Str {
  hint       | "h"
  flip       | "f.g"
  undo_flip  | "u"
  look_ahead | ".,"
  nudge      | "{left}{up}"
  stride     | shift_right
}

test "the board tells apart the square, live cells and the patch, in any challenge" (
  seed: u8,
  preset: Preset,
  level: u8,
  steps: [Aiming; 4],
) {
  set_time_limit(120s)
  var player = Player.new(seed: seed, level: 1 + level % 12)
  _ = player.press("p".repeat(Int(preset)) + "c")
  if player.app.round is none { return }

  for step in steps {
    tiles = player.glyphs_after(step.keys)
    round = player.app.round else panic("no challenge")
    puzzle = round.attempt.challenge.puzzle
    var meanings = Map<Text, (Bool, Bool, Bool)>()
    for cell, tile in tiles {
      if cell == player.app.cursor or cell == round.attempt.experiment.change?.cell { continue }
      facts = (round.is_worth_trying(cell), puzzle.start.value.is_alive(cell), puzzle.marks(cell))
      expect meanings.get_or_insert(tile, facts) == facts
    }
  }
}

test "a challenge can't be edited, and leaves free play as it was" {
  var player = Player.new()
  _ = player.press(">f>")
  before = player.app.sandbox
  expect player.press("cf>sdw6p").contains("cells and rule are fixed")
  expect player.press(escape).contains("generation 20 ") and player.app.sandbox == before
}

test "Esc brings back free play's speed and choice of history, after one challenge or several" {
  var player = Player.new(seed: 3)
  before = player.press("v+")
  expect before.contains("Showing the old history") and before.contains("20 a second")
  expect player.press("c").contains("10 a second")
  expect player.press(each("--", "--vvc", "-fc-h")).contains(" 2 a second")
  expect player.press(escape) == before
}

test "z in a challenge doesn't zoom free play out of sight" {
  var player = Player.new()
  before = player.press(each("", "z"))
  expect player.press("cz").contains("always shown close up")
  expect player.press(escape) == before
}

test "a challenge shows all of a long rule" {
  var player = Player.new(seed: 3)
  expect player.press("1245678{tab}014567c").contains("B12345678/S01234567")
}

test "a thousand tries show whole, and push no other line off the panel" {
  var player = Player.new(seed: 24)
  expect player.press("c").contains("6 flips work. Tries: 0")
  before = player.press("f".repeat(999))
  expect briefing_lines(before).last() == "6 flips work. Tries: 999"
  expect player.press("ff") == before.replace("6 flips work. Tries: 999", "6 work. Tries: 1,001")

  solved = player.try_flip(Cell { x: 6, y: 13 })
  expect solved.contains("Tries: 1,002") and solved.contains("Cursor 6,13:")
  expect solved.contains("Solved: the patch is empty at generation 2. Press c for another.")
}

// A rule that has all 18 counts fills the grid whatever is flipped, so it has no challenge.
test "no words are cut off in a window of 80 by 24, however long the rule is" {
  set_time_limit(120s)
  counts: List<Neighbors> = [3, 2, 1, 4, 5, 6, 7, 0, 8]
  size = each(1..=17)
  chosen = Rule.of(counts.first_items(size.ceil_div(2)), counts.first_items(size / 2))
  var player = Player.drawing(Player.new().grid(), chosen)
  for keys in ["", ">f>", "v", "d", "m", "z", "c", backspace, "z", "s", "h", ">", "f>", "a>", "?"] {
    expect not player.press(keys).contains("…")
  }

  expect player.press(" ").contains(chosen.notation())
}

test "it says so if a rule has no challenge" {
  var player = Player.new()
  expect player.press("3{tab}23c").contains("No challenge was found") and player.app.round is none
}

test "? lists the keys, and the key that closes the list does nothing else" {
  var player = Player.new()
  expect player.press(">?").contains("undo the flip")
  screen = player.press("s")
  expect not screen.contains("undo the flip") and screen.contains("generation 10 ")
  _ = player.press("?q")
  expect player.session.has_quit()
}

test "the list of keys says that asking again gives a closer hint, and fits in 80 by 24" {
  var player = Player.new()
  screen = player.press("?")
  expect screen.contains("h          get a hint, and ask again for a closer one")
  expect screen.contains("run or pause") and screen.contains("Press any other key to go on.")
}

test "Shift and an arrow close the list of keys" {
  var player = Player.new()
  before = player.press("")
  expect player.press("?" + shift_left) == before
}

test "a key closes the list of keys whatever is held down with it, and does nothing else" {
  modifiers = each(1..=16)
  key = each(held_with(modifiers, up), held_with(modifiers, home), delete_held_with(modifiers))
  var player = Player.new()
  before = player.press("")
  expect player.press("?" + key) == before
}

// Returns what terminals send for keys that are held with Alt. Alt-Esc is left out, since its bytes
// are those of Esc pressed twice.
fn alt_keys() -> List<Text> {
  var keys: List<Text> = ["é", right, application_up, home, delete].map(alt)
  for code in 0..128 {
    key = "{Char(u8(code))}"
    if key != escape { keys.push(alt(key)) }
  }

  // These numbers are Alt alone, and with Shift, Ctrl or both.
  for modifiers in [3, 4, 7, 8] {
    for key in [up, down, right, left, home] { keys.push(held_with(modifiers, key)) }
  }

  keys
}

test "a key that's held with Alt does nothing, except close the list of keys" {
  opener = each("", "?")
  var player = Player.new()
  _ = player.press(each("s>f>", "s>f ", "s>m", "s>d", "s>fchf."))
  if opener == "?" { _ = player.press("?x") }  // Listing the keys pauses.
  (screen, sandbox) = (player.frame().runs(), player.app.sandbox)
  for key in alt_keys() {
    _ = player.press(opener + key)
    is_same = player.frame().runs() == screen and player.app.sandbox == sandbox
    expect (key, is_same, player.session.has_quit()) == (key, true, false)
  }
}

test "s scatters new cells, on a grid that fits the window" {
  var player = Player.new()
  first = player.grid()
  expect player.press("").contains("{first.population()} alive")
  _ = player.press("s")
  expect player.grid() != first

  player.session.resize((100, 30))
  _ = player.press("s")
  expect (player.grid().width, player.grid().height) == room_in(100, 30)
}

test "a resize keeps the grid, and a new one is at least 16 by 16" {
  var player = Player.new()
  first = player.grid()
  player.session.resize((30, 10))
  _ = player.press("")
  expect player.grid() == first
  _ = player.press(each("s", "w"))
  expect (player.grid().width, player.grid().height) == (16, 16)
}

test "a new grid fills the board exactly" {
  (columns, rows, width, height) = each((80, 24, 54, 32), (43, 17, 17, 18), (120, 40, 94, 64))
  var player = Player.new()
  player.session.resize((columns, rows))
  _ = player.press("")
  expect player.press(each("s", "w")).count("▀") == width * height / 2
  expect (player.grid().width, player.grid().height) == (width, height)
}

test "Tab goes from birth to survival and back" {
  var player = Player.new()
  expect player.press("{tab}{tab}1").contains("> birth    ·1·3·····")
}

const all_keys = " r.,><g-+fuvzmlbnts[]wdp{tab}0238cha?{escape}{backspace}"

test "no keys leave the cursor off the grid, as time passes and the window changes" (
  choices: [u8; 24],
) {
  set_time_limit(120s)
  var player = Player.new()
  for choice in choices {
    index = Int(choice) % (all_keys.size + 2)
    if index == all_keys.size + 1 { player.session.resize((Int(choice) / 2, Int(choice) / 8)) }
    _ = player.press(if index < all_keys.size { all_keys[index..index + 1] } else { up.repeat(20) })
    _ = player.wait(50ms)
    expect player.grid().has(player.app.cursor)
  }
}

test "a screen of any size can be drawn" (columns: u8, rows: u8) {
  var player = Player.new()
  player.session.resize((Int(columns), Int(rows)))
  for keys in ["", ">f>", "z", "?", " m", "z"] { _ = player.press(keys) }
}

test "a challenge can be drawn in a small window" {
  var player = Player.new()
  _ = player.press("cf>")
  for columns in [0, 1, 7, 8, 27, 28, 50] {
    for rows in 0..12 {
      player.session.resize((columns, rows))
      expect player.frame().rows == rows
    }
  }
}
