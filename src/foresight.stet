// What it means for an outcome to be true of the player's own game. Only claims use this.
import ./automaton { becomes, cell_carries_on, lives }
import ./counting { Fork, apart_in_row, cells_apart }
import ./experiment { Experiment, fork_of }
import ./grid { Cell, Grid }
import ./rule { Rule }
import ./trial { Outcome }
import ./verdict { spread }

// Whether this game flipped `cell` when its old history showed `grid`, `age` generations ago.
pub spec fn is_run_of(game: Experiment, grid: Grid, rule: Rule, cell: Cell, age: Int) -> Bool {
  game.change is some(change)
    and game.original.rule == rule
    and becomes(game.original.start.value, rule, change.generation, grid)
    and change.cell == cell
    and game.original.generation == change.generation + age
}

// Whether the game's flip has come to this.
pub spec fn has_come_to(game: Experiment, outcome: Outcome) -> Bool {
  change = game.change else return false
  (old_grid, new_grid) = (game.original.now.value, change.history.now.value)
  match outcome {
    :healed(after) => old_grid == new_grid and change.counts.find(0) == after
    :apart(cells) =>
      old_grid != new_grid and spread(old_grid, new_grid) < 12 and change.counts.last() == cells
    :taken_over(cells) =>
      old_grid != new_grid and spread(old_grid, new_grid) >= 12 and change.counts.last() == cells
  }
}

// Whether every game that makes this flip, and runs that far, comes to this outcome.
pub spec fn foretells(outcome: Outcome, grid: Grid, rule: Rule, cell: Cell, age: Int) -> Bool {
  every game: Experiment {
    if is_run_of(game, grid, rule, cell, age) { has_come_to(game, outcome) }
  }
}

// Whether, from their flips on, two forks have the same old history and the same new one.
spec fn run_alike(a: Fork, b: Fork, age: Int) -> Bool {
  a.start.width == b.start.width
    and a.start.height == b.start.height
    and every y in 0..a.start.height {
      every x in 0..a.start.width {
        lives(a.start, a.rule, a.generation + age, x, y)
            == lives(b.start, b.rule, b.generation + age, x, y)
          and lives(a.flipped, a.rule, age, x, y) == lives(b.flipped, b.rule, age, x, y)
      }
    }
}

// It doesn't matter how a game came to the grid that it flipped.
proof fn the_past_is_forgotten(a: Fork, b: Fork, grid: Grid, age: Int) {
  require age >= 0, a.generation >= 0, b.generation >= 0, a.rule == b.rule
  require becomes(a.start, a.rule, a.generation, grid), becomes(b.start, b.rule, b.generation, grid)
  require becomes(a.flipped, a.rule, 0, b.flipped)
  claim run_alike(a, b, age)
  claim cells_apart(a, age) == cells_apart(b, age)

  prove every y in 0..a.start.height {
    every x in 0..a.start.width {
      lives(a.start, a.rule, a.generation + age, x, y)
          == lives(b.start, b.rule, b.generation + age, x, y)
        and lives(a.flipped, a.rule, age, x, y) == lives(b.flipped, b.rule, age, x, y)
    }
  } by {
    cell_carries_on(a.start, a.rule, a.generation, grid, age, x, y)
    cell_carries_on(b.start, b.rule, b.generation, grid, age, x, y)
    cell_carries_on(a.flipped, a.rule, 0, b.flipped, age, x, y)
  }

  prove every y in 0..a.start.height { apart_in_row(a, age, y) == apart_in_row(b, age, y) }
}

// Two histories that have come to the same grid never part again.
proof fn healed_stays_healed(fork: Fork, age: Int, both: Grid, later: Int) {
  require 0 <= age <= later, fork.generation >= 0
  require becomes(fork.start, fork.rule, fork.generation + age, both)
  require becomes(fork.flipped, fork.rule, age, both)
  claim every y in 0..both.height {
    every x in 0..both.width {
      lives(fork.flipped, fork.rule, later, x, y)
        == lives(fork.start, fork.rule, fork.generation + later, x, y)
    }
  } by {
    cell_carries_on(fork.start, fork.rule, fork.generation + age, both, later - age, x, y)
    cell_carries_on(fork.flipped, fork.rule, age, both, later - age, x, y)
  }
}

// A trial that has healed, or has run as far as the game, has come to the same outcome.
pub proof fn game_follows_trial(
  trial: Experiment,
  game: Experiment,
  outcome: Outcome,
  grid: Grid,
  cell: Cell,
  tried: Size,
  age: Size,
) {
  require is_run_of(trial, grid, trial.original.rule, cell, tried), has_come_to(trial, outcome)
  require is_run_of(game, grid, trial.original.rule, cell, age)
  require tried == age or (tried < age and outcome is :healed(_))
  claim has_come_to(game, outcome)

  if trial.change is some(first) and game.change is some(second) {
    (a, b) = (fork_of(trial.original, first), fork_of(game.original, second))
    prove becomes(a.flipped, a.rule, 0, b.flipped)
    prove every at in 0..=tried { first.counts[at] == second.counts[at] } by {
      the_past_is_forgotten(a, b, grid, at)
    }

    the_past_is_forgotten(a, b, grid, age)
    if outcome is :healed(_) {
      healed_stays_healed(a, tried, trial.original.now.value, age)
      prove game.original.now.value == second.history.now.value
    } else {
      prove game.original.now.value == trial.original.now.value
      prove second.history.now.value == first.history.now.value
    }
  }
}
