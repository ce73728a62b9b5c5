// A rectangle of cells whose edges wrap around.
import random { Rng }

pub type Side = Size where it >= 1
pub type Percent = Int where 0 <= it <= 100

pub data Cell { x: Size, y: Size }

pub type Grid {
  pub readonly width: Side,
  pub readonly height: Side,
  pub readonly rows: List<List<Bool>>,
}
  claim @rows.size == @height
  claim every row in @rows { row.size == @width }

pub fn Grid.empty(width: Side, height: Side) -> Grid {
  Grid { width, height, rows: List.filled(height, List.filled(width, false)) }
}

// Each cell has a chance of `density` in 100 to be alive.
pub fn Grid.scattered(width: Side, height: Side, density: Percent, edit rng: Rng) -> Grid {
  var grid = Grid.empty(width, height)
  for y in 0..height {
    for x in 0..width {
      if rng.below(100) < density { grid.flip(Cell { x, y }) }
    }
  }

  grid
}

pub fn Grid.has(self, cell: Cell) -> Bool { cell.x < @width and cell.y < @height }

pub fn Grid.is_alive(self, cell: Cell) -> Bool {
  require @has(cell)

  @rows[cell.y][cell.x]
}

pub fn Grid.population(self) -> Size { @rows.sum(row => row.count(is_alive => is_alive)) }

pub fn Grid.center(self) -> Cell { Cell { x: @width / 2, y: @height / 2 } }

// Returns the cell that's this far to the right and down, going around the edges.
pub fn Grid.moved(self, from: Cell, right: Int, down: Int) -> Cell {
  claim @has(result)

  Cell { x: (from.x + right).floor_mod(@width), y: (from.y + down).floor_mod(@height) }
}

pub fn Grid.flip(edit self, cell: Cell) {
  require @has(cell)
  claim @width == old @width and @height == old @height
  claim every y in 0..@height {
    every x in 0..@width {
      (@rows[y][x] != (old @rows)[y][x]) == (x == cell.x and y == cell.y)
    }
  }

  @rows[cell.y][cell.x] = not @rows[cell.y][cell.x]
}
