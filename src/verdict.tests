import ./grid { Cell }
import ./pictures { grid_of }
import ./rule { Rule, life }

fn after_flip(take start: Grid, rule: Rule, cell: Cell, steps: Size) -> Experiment {
  var experiment = Experiment.new(start, rule)
  experiment.flip(cell)
  for _ in 0..steps { experiment.advance() }
  experiment
}

const block = grid_of(["......", ".##...", ".##...", "......", "......", "......"])

test "a block mends its corner, and that's not healed until it has" {
  var experiment = after_flip(block, life, Cell { x: 1, y: 1 }, 5)
  expect judge(experiment) == :healed(1) and experiment.change?.counts == [1, 0, 0, 0, 0, 0]
  experiment.rewind_to(0)
  expect judge(experiment) == :apart(1) and experiment.change?.counts == [1]
}

test "there's no verdict before the flip" {
  var experiment = Experiment.new(block, life)
  experiment.advance()
  expect judge(experiment) is none
  experiment.flip(Cell { x: 1, y: 1 })
  experiment.rewind_to(0)
  expect judge(experiment) is none
}

test "one cell that stays different is never healed" {
  nothing_changes = Rule.of([], [0, 1, 2, 3, 4, 5, 6, 7, 8])
  expect judge(after_flip(block, nothing_changes, Cell { x: 5, y: 5 }, 200)) == :apart(1)
}

test "a change takes over when it's in 12 of the 16 regions" {
  growth = Rule.of([1, 2, 3, 4, 5, 6, 7, 8], [0, 1, 2, 3, 4, 5, 6, 7, 8])
  (empty, cell) = (Grid.empty(16, 16), Cell { x: 5, y: 4 })
  expect judge(after_flip(empty, growth, cell, 4)) == :apart(9)
  expect judge(after_flip(empty, growth, cell, 5)) == :taken_over
  expect after_flip(empty, growth, cell, 3).change?.counts == [1, 9, 25, 49]
}
