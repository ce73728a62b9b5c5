// What it means to count the cells that differ. Only claims use this.
import ./automaton { becomes, lives }
import ./grid { Cell, Grid }
import ./light_cone { is_one_flip }
import ./rule { Rule }

// How many of the first `length` cells of row y differ.
pub spec fn differences_in_row(a: Grid, b: Grid, y: Int, length: Int) -> Int {
  range_list(0, length).count(x => a.rows.get(y)?.get(x) != b.rows.get(y)?.get(x))
}

// How many cells differ in the first `rows` rows.
pub spec fn differences(a: Grid, b: Grid, rows: Int) -> Int {
  range_list(0, rows).sum(y => differences_in_row(a, b, y, a.width))
}

// The old history runs from `start`, and the new one from `flipped`, beginning at `generation`.
pub spec data Fork { start: Grid, rule: Rule, generation: Int, flipped: Grid }

spec fn is_apart(fork: Fork, age: Int, x: Int, y: Int) -> Bool {
  lives(fork.flipped, fork.rule, age, x, y)
    != lives(fork.start, fork.rule, fork.generation + age, x, y)
}

pub spec fn apart_in_row(fork: Fork, age: Int, y: Int) -> Int {
  range_list(0, fork.start.width).count(x => is_apart(fork, age, x, y))
}

// How many cells differ between the two histories, `age` generations after the flip.
pub spec fn cells_apart(fork: Fork, age: Int) -> Int {
  range_list(0, fork.start.height).sum(y => apart_in_row(fork, age, y))
}

// Comparing the two histories' grids counts the cells that the rule says are apart.
pub proof fn grids_give_the_count(fork: Fork, age: Int, old_grid: Grid, new_grid: Grid) {
  require fork.flipped.width == fork.start.width, fork.flipped.height == fork.start.height
  require becomes(fork.start, fork.rule, fork.generation + age, old_grid)
  require becomes(fork.flipped, fork.rule, age, new_grid)
  claim differences(old_grid, new_grid, old_grid.height) == cells_apart(fork, age)

  prove every y in 0..old_grid.height {
    differences_in_row(old_grid, new_grid, y, old_grid.width) == apart_in_row(fork, age, y)
  }
}

pub proof fn one_flip_counts_one(fork: Fork, cell: Cell) {
  require is_one_flip(fork.start, fork.rule, fork.generation, cell, fork.flipped)
  claim cells_apart(fork, 0) == 1

  prove every y in 0..fork.start.height { apart_in_row(fork, 0, y) == Int(y == cell.y) } by {
    only = if y == cell.y { cell.x } else { -1 }
    count_of_one(fork.start.width, only, x => is_apart(fork, 0, x, y))
  }

  sum_of_one(fork.start.height, cell.y, y => apart_in_row(fork, 0, y))
}

proof fn count_of_one(end: Int, only: Int, passes: fn(Int) -> Bool) {
  require every i in 0..end { passes(i) == (i == only) }
  claim range_list(0, end).count(passes) == Int(0 <= only < end)
  decreases end

  if end > 0 { count_of_one(end - 1, only, passes) }
}

proof fn sum_of_one(end: Int, only: Int, term: fn(Int) -> Int) {
  require every i in 0..end { term(i) == Int(i == only) }
  claim range_list(0, end).sum(term) == Int(0 <= only < end)
  decreases end

  if end > 0 { sum_of_one(end - 1, only, term) }
}
