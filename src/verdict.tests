import ./grid { Cell }
import ./pictures { grid_of }
import ./rule { Rule, life }

fn after_flip(take start: Grid, rule: Rule, cell: Cell, steps: Size) -> Experiment {
  var experiment = Experiment.new(start, rule)
  experiment.flip(cell)
  for _ in 0..steps { experiment.advance() }
  experiment
}

const block = grid_of(["......", ".##...", ".##...", "......", "......", "......"])

test "a block mends its corner, and that's not healed until it has" {
  var experiment = after_flip(block, life, Cell { x: 1, y: 1 }, 5)
  expect judge(experiment) == :healed(1) and experiment.change?.counts == [1, 0, 0, 0, 0, 0]
  experiment.rewind_to(0)
  expect judge(experiment) == :apart(1) and experiment.change?.counts == [1]
}

test "there's no verdict before the flip" {
  var experiment = Experiment.new(block, life)
  experiment.advance()
  expect judge(experiment) is none
  experiment.flip(Cell { x: 1, y: 1 })
  experiment.rewind_to(0)
  expect judge(experiment) is none
}

test "one cell that stays different is never healed" {
  nothing_changes = Rule.of([], [0, 1, 2, 3, 4, 5, 6, 7, 8])
  expect judge(after_flip(block, nothing_changes, Cell { x: 5, y: 5 }, 200)) == :apart(1)
}

test "a change takes over when it's in 12 of the 16 regions" {
  growth = Rule.of([1, 2, 3, 4, 5, 6, 7, 8], [0, 1, 2, 3, 4, 5, 6, 7, 8])
  (empty, cell) = (Grid.empty(16, 16), Cell { x: 5, y: 4 })
  expect judge(after_flip(empty, growth, cell, 4)) == :apart(9)
  expect judge(after_flip(empty, growth, cell, 5)) == :taken_over
  expect after_flip(empty, growth, cell, 3).change?.counts == [1, 9, 25, 49]
}

// The grids that are played on are seldom square, and their sides needn't divide by four. Each of
// these lists where an axis's quarters begin, and then its length.
const axes = [[0, 4, 8, 12, 16], [0, 5, 9, 13, 17], [0, 7, 14, 21, 27], [0, 14, 27, 41, 54]]

test "each region is a quarter of the width by a quarter of the height" {
  (across, down) = (axes[each(0..axes.size)], axes[each(0..axes.size)])
  empty = Grid.empty(across[4], down[4])
  var grid = copy empty

  // A region's first cell adds a region, and its last cell doesn't.
  for row in 0..4 {
    for column in 0..4 {
      grid.flip(Cell { x: across[column], y: down[row] })
      expect regions_that_differ(empty, grid) == 4 * row + column + 1
      grid.flip(Cell { x: across[column + 1] - 1, y: down[row + 1] - 1 })
      expect regions_that_differ(empty, grid) == 4 * row + column + 1
    }
  }
}

test "a change takes over the grid that the game opens on" {
  growth = Rule.of([1, 2, 3, 4, 5, 6, 7, 8], [0, 1, 2, 3, 4, 5, 6, 7, 8])
  (empty, cell) = (Grid.empty(54, 32), Cell { x: 20, y: 12 })

  // The square reaches a third region down, a third across, and then the bottom quarter at row 24.
  verdicts = [3, 4, 5, 7, 11, 12].map(steps => judge(after_flip(empty, growth, cell, steps)))
  expect verdicts == [:apart(1), :apart(2), :apart(3), :apart(9), :apart(9), :taken_over]
}
