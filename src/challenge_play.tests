// Playing a challenge, and going back to free play.
import ./challenge { Puzzle }
import ./grid { Cell }
import ./keyboard { escape, tab }
import ./pictures { square }
import ./player { Player }
import ./preset { Preset }
import ./reading { alive, briefing_lines, status_line }

test "a challenge is missed, solved, and followed by a harder one" {
  var player = Player.new()
  var screen = player.press("c")
  expect screen.contains("Challenge 1") and screen.contains("Rule: B3/S23")
  expect screen.contains("is empty") and screen.contains("at generation 2.")
  expect player.press(">").contains("With no flip: the patch isn't empty at generation 2.")

  far_away = player.grid().moved(player.challenge().puzzle.patch, 13, 8)
  expect player.try_flip(far_away).contains("Missed")
  screen = player.try_flip(player.challenge().solution)
  expect screen.contains("Solved") and screen.contains("Tries: 2") and screen.contains("paused")
  expect player.glyphs_after("").all((_, tile) => not tile.contains("#"))
  expect player.press("c").contains("Challenge 2")
}

test "the verdict is about the new history, whichever is showing" {
  solved = "Solved: the patch is empty at generation 2. Press c for another."
  var player = Player.new(seed: 3)
  _ = player.press("cf>")
  for (history, count) in [("old", 3), ("new", 0)] {
    screen = player.press("v")
    expect screen.contains("Showing the {history} history") and status_line(screen) == solved
    expect player.glyphs_after("").count((_, glyph) => glyph == "##") == count
  }
}

test "a level is kept under a new rule" {
  var player = Player.new(seed: 3)
  expect player.press("cf>").contains("Solved")
  _ = player.press(escape)
  screen = player.press("pc")
  expect briefing_lines(screen)[..2] == ["Challenge 2", "Rule: B36/S23"]
  expect status_line(screen).ends_with("to leave the patch alive at generation 3.")
}

// Tries every flip, and counts those that leave the patch as asked.
fn flips_that_work(puzzle: Puzzle) -> Int {
  square(0, 0, challenge.width).count(flip => {
    end = puzzle.start.value.flipped(flip).after(puzzle.rule, puzzle.deadline)
    square(puzzle.patch.x, puzzle.patch.y, 3).any(cell => end.is_alive(cell))
      == (puzzle.goal is :alive)
  })
}

test "from 1 to 20 flips solve each of a preset's challenges, and the panel says how many" {
  set_time_limit(120s)
  preset = each(Preset.all)
  var player = Player.new(seed: 3), counts = List<Int>()
  _ = player.press("p".repeat(Int(preset)))
  for level in 1..=13 {
    screen = player.press("c")
    count = flips_that_work(player.challenge().puzzle)
    expect screen.contains("Challenge {level}\n") and 1 <= count <= 20
    expect screen.contains(" {count.with_noun("flip works", "flips work")}. Tries: 0")
    counts.push(count)
    player.aim_at(player.challenge().solution)
    expect player.press("f>>").contains("Solved")
  }

  if preset is :amoeba { expect counts[..3] == [6, 7, 6] }
}

test "it says so if a rule has no challenge" {
  var player = Player.new()
  expect player.press("3{tab}23c").contains("No challenge was found") and player.app.round is none
}

test "a challenge shows all of a long rule" {
  var player = Player.new(seed: 3)
  expect player.press("1245678{tab}014567c").contains("B12345678/S01234567")
}

test "a thousand tries show whole, and push no other line off the panel" {
  var player = Player.new(seed: 24)
  expect player.press("c").contains("6 flips work. Tries: 0")
  before = player.press("f".repeat(999))
  expect briefing_lines(before).last() == "6 flips work. Tries: 999"
  expect player.press("ff") == before.replace("6 flips work. Tries: 999", "6 work. Tries: 1,001")

  solved = player.try_flip(Cell { x: 6, y: 13 })
  expect solved.contains("Tries: 1,002") and solved.contains("Cursor 6,13:")
  expect solved.contains("Solved: the patch is empty at generation 2. Press c for another.")
}

test "a challenge can't be edited, and leaves free play as it was" {
  var player = Player.new()
  _ = player.press(">f>")
  before = copy player.app.sandbox()
  expect player.press("cf>sdw6p").contains("cells and rule are fixed")
  expect player.press(escape).contains("generation 20 ") and player.app.sandbox() == before
}

test "Esc brings back free play's speed and choice of history, after one challenge or several" {
  var player = Player.new(seed: 3)
  before = player.press("v+")
  expect before.contains("Showing the old history") and before.contains("20 a second")
  expect player.press("c").contains("10 a second")
  expect player.press(each("--", "--vvc", "-fc-h")).contains(" 2 a second")
  expect player.press(escape) == before
}

test "running and rewinding a challenge leaves free play's zoom and density as they were" {
  var player = Player.new(seed: 3)
  screen = player.press("]")
  before = player.frame().runs()
  expect alive(screen) == 606 and screen.contains("Scatter: 35%") and screen.contains("▀")

  _ = player.press("c ")
  expect status_line(player.wait(1s))
    == "With no flip: the patch isn't empty at generation 2. Aim again with the arrows."
  _ = player.press("r")
  expect player.wait(1s).contains("generation 0 ")
  _ = player.press(escape)
  expect player.frame().runs() == before
}

test "z in a challenge doesn't zoom free play out of sight" {
  var player = Player.new()
  before = player.press(each("", "z"))
  expect player.press("cz").contains("always shown close up")
  expect player.press(escape) == before
}
