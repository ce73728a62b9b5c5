import ./pictures { grid_of }
import ./rule { life }

const block = ["......", ".##...", ".##...", "......", "......", "......"]

test "a flip starts a new history, and leaves the old one alone" {
  var experiment = Experiment.new(grid_of(block), life)
  experiment.advance()
  experiment.flip(Cell { x: 3, y: 3 })
  experiment.advance()
  expect experiment.old_grid() == grid_of(block) and experiment.age() == 1
  expect experiment.new_grid()
    == grid_of(["......", ".##...", ".#.#..", "..#...", "......", "......"])
}

test "a flip that's rewound past happens again on the way forward" {
  var experiment = Experiment.new(grid_of(block), life)
  experiment.advance()
  experiment.flip(Cell { x: 3, y: 3 })
  flipped = copy experiment.new_grid()
  experiment.advance()
  experiment.rewind_to(0)
  expect experiment.new_grid() == grid_of(block) and experiment.age() is none
  experiment.advance()
  expect experiment.new_grid() == flipped and experiment.age() == 0
}

test "a second flip replaces the first" {
  var experiment = Experiment.new(grid_of(block), life)
  experiment.flip(Cell { x: 3, y: 3 })
  experiment.advance()
  experiment.flip(Cell { x: 1, y: 1 })
  expect experiment.new_grid()
    == grid_of(["......", "..#...", ".##...", "......", "......", "......"])
  experiment.undo_flip()
  expect experiment.new_grid() == grid_of(block)
}

test "a difference can spread at the full speed, and around the edges" {
  var experiment =
    Experiment.new(Grid.empty(7, 6), Rule.of([1, 2, 3, 4, 5], [0, 1, 2, 3, 4, 5, 6, 7, 8]))
  experiment.flip(Cell { x: 0, y: 0 })
  for _ in 0..2 { experiment.advance() }
  expect experiment.new_grid()
    == grid_of(["###..##", "###..##", "###..##", ".......", "###..##", "###..##"])
}
