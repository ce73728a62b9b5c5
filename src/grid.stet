// A rectangle of cells whose edges wrap around.
import random { Rng }
import ./automaton { becomes, carries_on, lives }
import ./counting { differences, differences_in_row }
import ./light_cone { is_within }
import ./rule { Rule }

pub type Side = Size where it >= 1
pub type Percent = Int where 0 <= it <= 100

pub data Cell { x: Size, y: Size }

pub type Grid {
  pub readonly width: Side,
  pub readonly height: Side,
  pub readonly rows: List<List<Bool>>,
}
  claim @rows.size == @height
  claim every row in @rows { row.size == @width }

pub fn Grid.empty(width: Side, height: Side) -> Grid {
  claim result.width == width and result.height == height
  claim every row in result.rows { not row.has(true) }

  Grid { width, height, rows: List.filled(height, List.filled(width, false)) }
}

// Each cell has a chance of `density` in 100 to be alive.
pub fn Grid.scattered(width: Side, height: Side, density: Percent, edit rng: Rng) -> Grid {
  claim result.width == width and result.height == height

  var grid = Grid.empty(width, height)
  for y in 0..height {
    for x in 0..width {
      if rng.below(100) < density { grid.flip(Cell { x, y }) }
    }
  }

  grid
}

pub fn Grid.has(self, cell: Cell) -> Bool { cell.x < @width and cell.y < @height }

pub fn Grid.is_alive(self, cell: Cell) -> Bool {
  require @has(cell)

  @rows[cell.y][cell.x]
}

pub fn Grid.population(self) -> Size { @rows.sum(row => row.count(is_alive => is_alive)) }

pub fn Grid.count_differences(self, other: Grid) -> Size {
  require other.width == @width, other.height == @height
  claim (result == 0) == every y in 0..@height {
    every x in 0..@width { @rows[y][x] == other.rows[y][x] }
  }

  claim result == differences(self, other, @height)

  var count: Size = 0
  for y, row in @rows {
    invariant count == differences(self, other, y)

    for x, is_alive in row {
      invariant count == differences(self, other, y) + differences_in_row(self, other, y, x)

      if is_alive != other.rows[y][x] { count += 1 }
    }
  }

  count
}

pub fn Grid.center(self) -> Cell { Cell { x: @width / 2, y: @height / 2 } }

// Returns the cell that's this far to the right and down, going around the edges.
pub fn Grid.moved(self, from: Cell, right: Int, down: Int) -> Cell {
  claim @has(result)

  Cell { x: (from.x + right).floor_mod(@width), y: (from.y + down).floor_mod(@height) }
}

// The number of king's moves between two cells, going around the edges if that's shorter.
pub fn Grid.distance(self, a: Cell, b: Cell) -> Size {
  require @has(a), @has(b)
  claim every steps: Size { (result <= steps) == is_within(self, a, steps, b.x, b.y) }

  (across, down) = ((a.x - b.x).abs(), (a.y - b.y).abs())
  max(min(across, @width - across), min(down, @height - down))
}

pub fn Grid.flip(edit self, cell: Cell) {
  require @has(cell)
  claim @width == old @width and @height == old @height
  claim every y in 0..@height {
    every x in 0..@width {
      (@rows[y][x] != (old @rows)[y][x]) == (x == cell.x and y == cell.y)
    }
  }

  @rows[cell.y][cell.x] = not @rows[cell.y][cell.x]
}

pub fn Grid.flipped(self, cell: Cell) -> Grid {
  require @has(cell)
  claim result.width == @width and result.height == @height
  claim every y in 0..@height {
    every x in 0..@width {
      (result.rows[y][x] != @rows[y][x]) == (x == cell.x and y == cell.y)
    }
  }

  var grid = copy self
  grid.flip(cell)
  grid
}

fn Grid.will_live(self, rule: Rule, x: Size, y: Size) -> Bool {
  require x < @width, y < @height
  claim result == lives(self, rule, 1, x, y)

  left = if x > 0 { x - 1 } else { @width - 1 }
  right = if x + 1 < @width { x + 1 } else { 0 }
  above = @rows[if y > 0 { y - 1 } else { @height - 1 }]
  row = @rows[y]
  below = @rows[if y + 1 < @height { y + 1 } else { 0 }]
  neighbors = Int(above[left])
    + Int(above[x])
    + Int(above[right])
    + Int(row[left])
    + Int(row[right])
    + Int(below[left])
    + Int(below[x])
    + Int(below[right])
  if row[x] { rule.survival[neighbors] } else { rule.birth[neighbors] }
}

pub fn Grid.next(self, rule: Rule) -> Grid {
  claim becomes(self, rule, 1, result)

  rows = List.filled_by(@height, y => List.filled_by(@width, x => @will_live(rule, x, y)))
  Grid { width: @width, height: @height, rows }
}

pub fn Grid.after(self, rule: Rule, steps: Size) -> Grid {
  claim becomes(self, rule, steps, result)

  var grid = self
  for done in 0..steps {
    // Each step carries on from the ones before it.
    invariant becomes(self, rule, done, grid)

    next = grid.next(rule)
    proof carries_on(self, rule, done, grid, 1, next)
    grid = next
  }

  grid
}
