// Grids written as text, with # for a live cell.
import ./grid { Cell, Grid }

pub fn grid_of(picture: [Str]) -> Grid {
  var grid = Grid.empty(picture[0].size, picture.size)
  for y, line in picture {
    for x, byte in line.bytes {
      if byte == '#' { grid.flip(Cell { x, y }) }
    }
  }

  grid
}
