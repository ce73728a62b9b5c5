// A plain version of the two histories, written from the spec and NOTES.md. It keeps every
// generation of both histories, and shares no code with the game. screen.tests compares the two.
import ./palette { Look }
import ./playback { Lens }
import ./rule { Rule }
import ./trial { Outcome }

// These are indexed by row and then by column.
pub type Cells = List<List<Bool>>

pub data Flip { x: Int, y: Int, generation: Int }

pub data Model {
  rule: Rule,
  // The old history from generation 0, and the new one from the flip, as far as each has been run.
  olds: List<Cells>,
  news: List<Cells> = [],
  flip: Flip? = none,
  generation: Int = 0,
  x: Int,
  y: Int,
  is_paused: Bool = true,
  lens: Lens = :both,
  is_close_up: Bool = false,
}

fn next(cells: Cells, rule: Rule) -> Cells {
  (width, height) = (cells[0].size, cells.size)
  List.filled_by(height, y => List.filled_by(width, x => {
    var block = 0
    for dy in -1..=1 {
      for dx in -1..=1 {
        block += Int(cells[(y + dy + height) % height][(x + dx + width) % width])
      }
    }

    if cells[y][x] { rule.survival[block - 1] } else { rule.birth[block] }
  }))
}

pub fn Model.width(self) -> Int { @olds[0][0].size }
pub fn Model.height(self) -> Int { @olds[0].size }

// This is negative if there's no flip, or it's still to come.
pub fn Model.age(self) -> Int {
  if @flip is some(flip) { @generation - flip.generation } else { -1 }
}

pub fn Model.old_cells(self) -> read Cells { @olds[@generation] }

pub fn Model.new_cells(self) -> read Cells {
  if @age() >= 0 { @news[@age()] } else { @olds[@generation] }
}

pub fn Model.population(self) -> Int {
  cells = if @lens is :old_only { @old_cells() } else { @new_cells() }
  cells.sum(row => row.count(is_alive => is_alive))
}

pub fn Model.travel(edit self, steps: Int) {
  @generation = max(@generation + steps, 0)
  while @olds.size <= @generation { @olds.push(next(@olds[@olds.size - 1], @rule)) }
  while @news.size <= @age() { @news.push(next(@news[@news.size - 1], @rule)) }
  @is_paused = true
}

pub fn Model.aim(edit self, right: Int, down: Int) {
  (@x, @y) = ((@x + right).floor_mod(@width()), (@y + down).floor_mod(@height()))
  @is_paused = true
}

pub fn Model.flip_cell(edit self) {
  var cells = copy @old_cells()
  cells[@y][@x] = not cells[@y][@x]
  @news = [cells]
  @flip = Flip { x: @x, y: @y, generation: @generation }
  (@is_paused, @lens) = (false, :both)
}

pub fn Model.look(self, x: Int, y: Int) -> Look {
  (in_old, in_new) = (@old_cells()[y][x], @new_cells()[y][x])
  if @lens is :old_only {
    return if in_old { :alive } else { :dead }
  }

  if @lens is :new_only {
    return if in_new { :alive } else { :dead }
  }

  if in_old {
    return if in_new { :alive } else { :only_old }
  }

  if in_new { return :only_new }

  flip = @flip else return :dead
  is_in_reach = [-1, 0, 1].any(laps => (x + laps * @width() - flip.x).abs() <= @age())
    and [-1, 0, 1].any(laps => (y + laps * @height() - flip.y).abs() <= @age())
  if is_in_reach { :in_reach } else { :dead }
}

pub fn Model.is_cursor_on_life(self) -> Bool { @look(@x, @y) is :alive | :only_old }

// Returns where the histories disagree, this long after the flip.
fn Model.differences(self, flip: Flip, age: Int) -> List<(Int, Int)> {
  var found = List<(Int, Int)>()
  for y, row in @news[age] {
    for x, is_alive in row {
      if is_alive != @olds[flip.generation + age][y][x] { found.push((x, y)) }
    }
  }

  found
}

// Returns how many cells differed in each generation from the flip to the present.
pub fn Model.counts(self) -> List<Size> {
  flip = @flip else return []
  List.filled_by(max(@age() + 1, 0), age => @differences(flip, age).size)
}

fn quarter(at: Int, side: Int) -> Int { [1, 2, 3].count(line => 4 * at >= line * side) }

fn Model.regions(self, cells: [(Int, Int)]) -> Int {
  Set.of(cells.map(((x, y)) => (quarter(x, @width()), quarter(y, @height())))).size
}

// Flips this cell of the old history in a copy of the game, and runs that to the very end.
pub fn Model.outcome(self, x: Int, y: Int, look_ahead: Int) -> Outcome {
  var game = Model { rule: @rule, olds: [@old_cells()], x, y }
  game.flip_cell()
  game.travel(look_ahead)
  cells = game.differences(Flip { x, y, generation: 0 }, look_ahead)
  if cells.is_empty() { return :healed(game.counts().count(count => count > 0)) }
  if @regions(cells) >= 12 { :taken_over(cells.size) } else { :apart(cells.size) }
}

pub fn Model.status(self) -> Text {
  flip = @flip else {
    if @olds.size == 1 { return "Press Space, and let it run for a while." }
    return "Rewind with r, aim with the arrows, and flip one cell with f."
  }

  if @age() < 0 {
    return "The flip is still to come, at generation {flip.generation}."
  }

  cells = @differences(flip, @age())
  regions = @regions(cells)
  differ = if cells.size == 1 {
    "1 cell differs"
  } else {
    "{cells.size.with_commas()} cells differ"
  }

  verdict = if cells.is_empty() {
    since = flip.generation + @counts().count(count => count > 0)
    "Healed: the grids are identical since generation {since}."
  } else if regions >= 12 {
    "Taken over: {differ}, across most of the grid."
  } else {
    "Still apart: {differ}, in {regions} of 16 regions."
  }

  "{verdict} Flipped at {flip.generation}."
}
