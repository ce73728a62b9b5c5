import ./pictures { grid_of }
import ./rule { life }

test "a flip changes one cell, and a second one undoes it" {
  var grid = grid_of(["#..", "..."])
  grid.flip(Cell { x: 2, y: 1 })
  expect grid == grid_of(["#..", "..#"]) and grid.population() == 2
  grid.flip(Cell { x: 2, y: 1 })
  expect grid == grid_of(["#..", "..."])
}

test "moving off an edge comes back at the other" {
  grid = Grid.empty(5, 3)
  expect grid.moved(Cell { x: 0, y: 0 }, -1, -1) == Cell { x: 4, y: 2 }
  expect grid.moved(Cell { x: 4, y: 2 }, 1, 8) == Cell { x: 0, y: 1 }
}

test "a scatter has the density that was asked for" {
  var rng = random.new(1)
  expect Grid.scattered(100, 100, 0, edit rng).population() == 0
  expect Grid.scattered(100, 100, 100, edit rng).population() == 10_000
  expect 2850 <= Grid.scattered(100, 100, 30, edit rng).population() <= 3150
}

test "a blinker blinks, even across a corner" {
  across = grid_of(["##..#", ".....", ".....", ".....", "....."])
  upright = grid_of(["#....", "#....", ".....", ".....", "#...."])
  expect across.next(life) == upright and upright.next(life) == across
}

test "a glider goes around the grid and comes home" {
  glider = grid_of([".#....", "..#...", "###...", "......", "......", "......"])
  expect glider.after(life, 4)
    == grid_of(["......", "..#...", "...#..", ".###..", "......", "......"])
  expect glider.after(life, 24) == glider
}

test "no neighbors and all eight can be chosen" {
  (empty, full) = (grid_of(["...", "...", "..."]), grid_of(["###", "###", "###"]))
  expect empty.next(Rule.of([0], [])) == full and full.next(Rule.of([0], [])) == empty
  expect full.next(Rule.of([], [8])) == full
}
