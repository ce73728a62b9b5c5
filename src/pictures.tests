// Grids and shapes for the tests.
import ./challenge
import ./grid { Cell, Grid }

// A live cell is written as #.
pub fn grid_of(picture: [Str]) -> Grid {
  var grid = Grid.empty(picture[0].size, picture.size)
  for y, line in picture {
    for x, byte in line.bytes {
      if byte == '#' { grid.flip(Cell { x, y }) }
    }
  }

  grid
}

// Returns the square of this side whose top left is at x, y. It wraps around a challenge's edges.
pub fn square(x: Int, y: Int, side: Size) -> Set<Cell> {
  Set.of(List.filled_by(side * side, i => Cell {
    x: (x + i % side).floor_mod(challenge.width),
    y: (y + i / side).floor_mod(challenge.height),
  }))
}
