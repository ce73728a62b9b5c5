// Plays the game by its keys, and compares what's on the screen with the plain model.
import random
import extra/tui { Color, Frame }
import ./challenge { Puzzle }
import ./chart
import ./grid { Cell, Grid }
import ./keyboard { down, right, shift_left, shift_up }
import ./model { Model }
import ./palette { Kind, Look }
import ./player { Player }
import ./preset { Preset }
import ./reading {
  alive, board_and_sidebar, board_of, board_size, briefing_lines, chart_of, chart_rows, close_up,
  legend_color, legend_line, map_heading, overview_color_at, status_color, status_line, tiles_on,
  timeline_line, title_line,
}
import ./rule { Rule }
import ./trial { Outcome }

table Move    | keys: Str {
  step        | "."
  step_back   | ","
  jump        | ">"
  long_jump   | ">>>>>>>"
  jump_back   | "<"
  go_back     | "g"
  flip        | "f"
  undo_flip   | "u"
  nudge       | "{right}{down}{down}"
  stride      | "{shift_left}{shift_up}"
  change_lens | "v"
  zoom        | "z"
}

fn follow(edit model: Model, move: Move) {
  match move {
    :step => model.travel(1)
    :step_back => model.travel(-1)
    :jump => model.travel(10)
    :long_jump => model.travel(70)
    :jump_back => model.travel(-10)
    :go_back => model.travel(if model.age() > 0 { -model.age() } else { -model.generation })
    :flip => model.flip_cell()
    :undo_flip => model.flip = none
    :nudge => model.aim(1, 2)
    :stride => model.aim(-5, -5)
    :change_lens => model.lens = match model.lens {
      :both => :old_only
      :old_only => :new_only
      :new_only => :both
    }
    :zoom => model.is_close_up = not model.is_close_up
  }
}

// Returns the position on the grid's axis that's shown at this place on the board, if any is.
fn shown_at(place: Int, room: Int, side: Int, cursor: Int) -> Int? {
  if place >= min(room, side) { return none }
  if side <= room { place } else { (cursor + place - room / 2).floor_mod(side) }
}

fn has_cursor(model: Model, x: Int, y: Int) -> Bool {
  model.is_paused and (x, y) == (model.x, model.y)
}

// The cursor is green on a live cell, and pink on an empty one.
fn color_of(model: Model, x: Int, y: Int) -> Color {
  if not has_cursor(model, x, y) { return model.look(x, y).color }
  if model.is_cursor_on_life() { :numbered(46) } else { :numbered(213) }
}

// These two return the character at a place on a board of this size, and the colors that it shows.
fn in_overview(model: Model, size: (Int, Int), column: Int, row: Int) -> (Char, Color, Color)? {
  x = try shown_at(column, size.0, model.width(), model.x)
  upper = try shown_at(2 * row, 2 * size.1, model.height(), model.y)
  lower = shown_at(2 * row + 1, 2 * size.1, model.height(), model.y)
  ('▀', color_of(model, x, upper), lower.map(y => color_of(model, x, y)) else :usual)
}

fn in_close_up(model: Model, size: (Int, Int), column: Int, row: Int) -> (Char, Color, Color)? {
  var scale = 1
  while 2 * (scale + 1) * model.width() <= size.0 and (scale + 1) * model.height() <= size.1 {
    scale += 1
  }

  x = try shown_at(column / (2 * scale), size.0 / 2, model.width(), model.x)
  y = try shown_at(row / scale, size.1, model.height(), model.y)
  look = model.look(x, y)
  if has_cursor(model, x, y) {
    ink: Color = if look is :alive | :only_new { :numbered(16) } else { :numbered(226) }
    return ("[]".char_list()[column % 2], ink, look.color)
  }

  (look.glyph.char_list()[column % 2], look.style().color, look.color)
}

fn expect_board(frame: Frame, model: Model) {
  (size, drawn) = (board_size(frame), board_of(frame))
  for row in 0..size.1 {
    for column in 0..size.0 {
      (character, style) = drawn[row][column]
      wanted = if model.is_close_up {
        in_close_up(model, size, column, row)
      } else {
        in_overview(model, size, column, row)
      }

      expect (column, row, (character, style.color, style.background))
        == (column, row, wanted else (' ', :usual, :usual))
    }
  }
}

// chart.tests checks how counts are drawn, and this checks that the right ones are.
fn expect_chart(frame: Frame, model: Model) {
  color = if model.status().starts_with("Taken over") { Color.red } else { Look.only_new.color }
  var wanted = Frame.new((frame.columns, chart_rows))
  chart.draw_differences(edit wanted, model.counts(), color)
  expect chart_of(frame) == wanted.runs()
}

fn color_of_verdict(status: Str) -> Color {
  match status.cut(':').0 {
    "Healed" | "Solved" => :green
    "Still apart" => Look.only_new.color
    "Taken over" => :red
    "Missed" => :yellow
    else => :usual
  }
}

fn expect_words(frame: Frame, model: Model) {
  (screen, count) = (frame.text(), model.population())
  motion = if model.is_paused { "paused" } else { "running" }
  expect title_line(screen)
    == "One Cell Changed   generation {model.generation}   {count} alive   {motion}, 10 a second"
  expect status_line(screen) == model.status()
  expect status_color(frame) == color_of_verdict(model.status())

  // A short window cuts off the sidebar's last line.
  state = if model.is_cursor_on_life() { "alive" } else { "empty" }
  expect frame.rows < 24 or screen.contains("Cursor {model.x},{model.y}: {state}\n")
}

// Makes the moves in both, and returns the statuses that were seen. A narrow window cuts words off.
fn play(edit player: Player, moves: [Move]) -> Set<Text> {
  (grid, cursor) = (player.grid(), player.app.cursor())
  chosen = player.app.sandbox().original.rule
  var model = Model { rule: chosen, olds: [grid.rows], x: cursor.x, y: cursor.y }
  var statuses = Set<Text>()
  expect_board(player.frame(), model)
  for move in moves {
    _ = player.press(move.keys)
    follow(edit model, move)
    frame = player.frame()
    expect_board(frame, model)
    expect_chart(frame, model)
    if frame.columns >= 80 { expect_words(frame, model) }
    statuses.add(model.status())
  }

  statuses
}

test "the game that opens agrees with the model, until a change takes over" {
  var player = Player.new(seed: 3)
  moves: List<Move> = [
    :jump,
    :flip,
    :step,
    :jump,
    :long_jump,
    :long_jump,
    :change_lens,
    :change_lens,
  ]
  statuses = play(edit player, moves + [:change_lens, :zoom, :stride, :go_back, :step_back])
  expect statuses.any(status => status.starts_with("Taken over"))
}

test "a change that's in 11 regions hasn't taken over yet" {
  var player = Player.new(seed: 3)
  statuses = play(edit player, [Move.jump, :flip] + List.filled(90, Move.step))
  expect statuses.any(status => status.contains("in 11 of 16"))
}

test "a change that heals agrees with the model" {
  var player = Player.on([".......", ".......", ".......", "...##..", "...##..", "......."])
  statuses = play(edit player, [:jump, :flip, :step, :long_jump, :go_back, :step_back, :undo_flip])
  expect statuses.has("Healed: the grids are identical since generation 11. Flipped at 10.")
}

test "a grid that the window has shrunk or grown around agrees with the model" {
  var player = Player.new()
  player.session.resize(each((80, 23), (79, 24), (47, 15), (27, 9), (135, 41)))
  _ = play(edit player, [:stride, :flip, :jump, :stride, :stride, :stride, :zoom, :nudge, :stride])
}

type SmallSide = Int where 1 <= it <= 9

// A small grid is magnified in the first window, and scrolls in the others.
table Window | size: (Int, Int) {
  tall       | (80, 24)
  short      | (80, 11)
  narrow     | (31, 14)
}

test "the screen agrees with the model, under any rule and on a grid of any shape" (
  width: SmallSide,
  height: SmallSide,
  start: [Bool; 81],
  chosen: Rule,
  window: Window,
  moves: List<Move>,
) {
  set_time_limit(120s)
  var grid = Grid.empty(width, height)
  for at, is_alive in start[..width * height] {
    if is_alive { grid.flip(Cell { x: at % width, y: at / width }) }
  }

  var player = Player.drawing(grid, chosen)
  player.session.resize(window.size)
  _ = play(edit player, moves)
}

// Returns the kind that the model gives an outcome, and the line about it.
fn forecast(model: Model, outcome: Outcome, look_ahead: Int) -> (Kind, Text) {
  end = model.generation + look_ahead
  match outcome {
    :healed(after) => (
      if after == 1 { :heals_in_one } else { :heals_later },
      "heals at generation {model.generation + after}",
    )
    :apart(1) => (:still_apart, "still apart at generation {end}, 1 cell differs")
    :apart(cells) => (:still_apart, "still apart at generation {end}, {cells} cells differ")
    :taken_over(cells) => (:taken_over, "taken over at generation {end}, {cells} cells differ")
  }
}

// Compares a complete map with the model, on a grid that fits the board without being magnified.
fn expect_map(frame: Frame, model: Model, look_ahead: Int) {
  (screen, drawn, tiles) = (frame.text(), board_of(frame), tiles_on(frame))
  var kinds = List<Kind>()
  for y, row in model.old_cells() {
    for x, is_alive in row {
      (kind, line) = forecast(model, model.outcome(x, y, look_ahead), look_ahead)
      kinds.push(kind)
      is_cursor = (x, y) == (model.x, model.y)
      if is_cursor { expect status_line(screen) == "Flip here: {line}." }
      if model.is_close_up {
        tile = tiles[Cell { x, y }]
        glyphs = if is_cursor { "[]" } else { "{kind.glyph}{if is_alive { "█" } else { " " }}" }
        expect tile.glyph == glyphs and (is_cursor or tile.style.background == kind.color)
      } else {
        cursor_color: Color = if is_alive { :numbered(46) } else { :numbered(213) }
        expect overview_color_at(drawn, Cell { x, y })
          == if is_cursor { cursor_color } else { kind.color }
      }
    }
  }

  expect map_heading(screen) == "Map: {look_ahead} generations on"
  for kind in Kind.all {
    (line, count) = (legend_line(screen, kind), kinds.count(other => other == kind))
    expect line.starts_with("{kind.glyph} {kind.meaning} ") and line.ends_with(" {count}")
    expect legend_color(frame, kind) == kind.color
  }

  count = model.old_cells().sum(row => row.count(is_alive => is_alive))
  expect title_line(screen).contains("generation {model.generation}   {count} alive   paused")
}

// Nine rows are too many to be magnified.
test "the map agrees with the model, whatever was done before it was opened" (
  width: SmallSide,
  seed: u8,
  preset: Preset,
  moves: [Move; 4],
  is_short: Bool,
) {
  set_time_limit(120s)
  var rng = random.new(seed)
  grid = Grid.scattered(width, 9, 35, edit rng)
  var player = Player.drawing(grid, preset.rule)
  var model = Model { rule: preset.rule, olds: [grid.rows], x: 0, y: 0 }
  for move in moves {
    _ = player.press(move.keys)
    follow(edit model, move)
  }

  _ = player.press(if is_short { "mll" } else { "m" })
  _ = player.finish_map()
  for move in [Move.zoom, :nudge] {
    expect_map(player.frame(), model, if is_short { 25 } else { 100 })
    _ = player.press(move.keys)
    follow(edit model, move)
  }
}

test "a cell that isn't worked out yet is drawn and counted as that, and shows if it's alive" {
  var player = Player.on(["....", ".#..", "....", "....", "....", "....", "....", "....", "...."])
  expect player.press("m").contains("? not worked out      36")
  expect overview_color_at(board_of(player.frame()), Cell { x: 1, y: 0 }) == Kind.unknown.color
  screen = player.press("z")
  expect close_up(screen, Cell { x: 0, y: 1 }, 4, 1) == ["? ?█? ? "] and screen.contains("█ alive")
  expect screen.contains("Cursor 0,0: empty")
}

// Returns the title's count of live cells, and the rows of the board and the sidebar.
fn portrait(frame: Frame) -> (Int, reading.Characters) {
  (alive(frame.text()), board_and_sidebar(frame))
}

// This doesn't use the model, which could share a wrong choice of history with the game.
test "a history that's showing alone looks just like a game that began with its cells" (
  seed: u8,
  is_new: Bool,
  is_close_up: Bool,
  age: SmallSide,
) {
  view_keys = (if is_new { "vv" } else { "v" }) + if is_close_up { "z" } else { "" }
  var player = Player.new(seed: seed)
  _ = player.press("f" + ".".repeat(age) + "," + view_keys)
  experiment = player.app.experiment()
  grid = if is_new { experiment.new_grid() } else { experiment.old_grid() }

  var alone = Player.drawing(grid, experiment.original.rule)
  alone.aim_at(player.app.cursor())
  _ = alone.press(view_keys)
  expect portrait(player.frame()) == portrait(alone.frame())
}

fn is_in_patch(puzzle: Puzzle, x: Int, y: Int) -> Bool {
  x - puzzle.patch.x is 0..=2 and y - puzzle.patch.y is 0..=2
}

// Checks a challenge's board once it has left generation 0, where there's no mark and no cursor.
fn expect_challenge_board(frame: Frame, model: Model, puzzle: Puzzle) {
  for cell, tile in tiles_on(frame) {
    (look, is_patch) = (model.look(cell.x, cell.y), is_in_patch(puzzle, cell.x, cell.y))
    wanted = match look {
      :alive if is_patch => "##"
      :only_new if is_patch => "#+"
      :only_old if is_patch => "·-"
      :in_reach | :dead if is_patch => "··"
      else => look.glyph
    }

    expect (cell, tile.glyph) == (cell, wanted)

    // The patch keeps its own colors, but a disagreement shows everywhere.
    is_colored = [tile.style.color, tile.style.background].has(look.color)
    expect is_colored == (look is :only_new | :only_old or not is_patch)
  }
}

fn has_patch_as_asked(model: Model, puzzle: Puzzle) -> Bool {
  var count = 0
  for y, row in model.new_cells() {
    for x, is_alive in row { count += Int(is_alive and is_in_patch(puzzle, x, y)) }
  }

  (count > 0) == (puzzle.goal is :alive)
}

test "a challenge is called solved at its deadline, for just those flips that solve it in the model" {
  set_time_limit(120s)
  (preset, level) = each((Preset.life, 1), (Preset.life, 2), (Preset.maze, 3), (Preset.anneal, 4))
  var player = Player.new(level: level)
  _ = player.press("p".repeat(Int(preset)) + "c")
  (puzzle, solution) = (player.challenge().puzzle, player.challenge().solution)
  asked = "{if level % 2 == 1 { "empty" } else { "alive" }} at generation {level + 1}"

  // This tries the solution, and then the rest of its row.
  var model = Model {
    rule: preset.rule,
    olds: [puzzle.start.value.rows],
    x: solution.x,
    y: solution.y,
  }

  var outcomes = Set<Bool>()
  player.aim_at(solution)
  for _ in 0..27 {
    _ = player.press("f")
    model.flip_cell()
    for generation in 1..=level + 1 {
      shown = player.press(".")
      (frame, status) = (player.frame(), status_line(shown))
      model.travel(1)
      expect_challenge_board(frame, model, puzzle)
      expect_chart(frame, model)
      expect title_line(shown).contains("generation {generation}   {model.population()} alive")
      expect timeline_line(shown).ends_with(" {model.olds.size - 1}")
      expect status_color(frame) == color_of_verdict(status)
      expect status
        == if generation <= level {
          "Aim with the arrows and flip with f, to leave the patch {asked}."
        } else if has_patch_as_asked(model, puzzle) {
          "Solved: the patch is {asked}. Press c for another."
        } else {
          "Missed: the patch isn't {asked}. Aim again with the arrows."
        }
    }

    outcomes.add(has_patch_as_asked(model, puzzle))

    // Aiming again goes back to the start, where the marks are.
    screen = player.press(right)
    expect screen.contains("generation 0 ") and screen.contains("where to look")
    model.travel(-model.generation)
    model.aim(1, 0)
  }

  expect outcomes.size == 2
}

test "the briefing says what the challenge asks" {
  var player = Player.new(level: 2)
  expect briefing_lines(player.press("pc")) == [
    "Challenge 2",
    "Rule: B36/S23",
    "Flip one cell so that",
    "the ··patch·· is alive",
    "at generation 3.",
    "One live cell is enough.",
    "{player.challenge().solution_count} flips work. Tries: 0",
  ]
}
