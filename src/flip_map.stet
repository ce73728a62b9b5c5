// What flipping each cell of a grid would come to. It's worked out a little at a time.
import ./experiment { Experiment }
import ./foresight { foretells, has_come_to, is_run_of }
import ./grid { Cell, Grid }
import ./rule { Rule }
import ./trial { LookAhead, Outcome, Trial }
import ./verdict { judge }

pub type FlipMap {
  pub readonly start: Frozen<Grid>,
  pub readonly rule: Rule,
  pub readonly look_ahead: LookAhead,
  // By row and then by column. A cell has none until its flip has been run.
  pub readonly outcomes: List<List<Outcome?>>,
  // The flip that's part of the way through its run.
  trial: Trial? = none,
}
  claim @outcomes.size == @start.value.height
  claim every row in @outcomes { row.size == @start.value.width }
  // It never guesses.
  claim every y, row in @outcomes {
    every x, known in row {
      if known is some(outcome) {
        foretells(outcome, @start.value, @rule, Cell { x, y }, @look_ahead)
      }
    }
  }
  claim if @trial is some(trial) {
    trial.experiment.original.start.value == @start.value
      and trial.experiment.original.rule == @rule
      and trial.look_ahead == @look_ahead
      and trial.experiment.generation() < @look_ahead
      and @start.value.has(trial.cell)
      and @outcomes[trial.cell.y][trial.cell.x] is none
  }

pub fn FlipMap.new(start: Frozen<Grid>, rule: Rule, look_ahead: LookAhead) -> FlipMap {
  claim result.start == start and result.rule == rule and result.look_ahead == look_ahead

  unknown: Outcome? = none
  outcomes = List.filled(start.value.height, List.filled(start.value.width, unknown))
  FlipMap { start, rule, look_ahead, outcomes }
}

pub fn FlipMap.is_about(self, grid: Grid, rule: Rule, look_ahead: LookAhead) -> Bool {
  @start.value == grid and @rule == rule and @look_ahead == look_ahead
}

pub fn FlipMap.outcome(self, cell: Cell) -> Outcome? {
  require @start.value.has(cell)

  @outcomes[cell.y][cell.x]
}

pub fn FlipMap.is_complete(self) -> Bool { @outcomes.all(row => not row.has(none)) }

pub spec fn keeps_outcomes(before: FlipMap, after: FlipMap) -> Bool {
  every y, row in before.outcomes {
    every x, known in row {
      known is none or after.outcomes.get(y)?.get(x) == some(known)
    }
  }
}

// Each step begins a flip or runs it for one generation, so its time depends only on the grid's
// size.
pub fn FlipMap.work(edit self, cursor: Cell, steps: Size) {
  require @start.value.has(cursor)
  claim @start == old @start and @rule == old @rule and @look_ahead == old @look_ahead
  claim keeps_outcomes(old self, self)

  for _ in 0..steps {
    if edit @trial is some(trial) {
      outcome = trial.advance() else continue
      @outcomes[trial.cell.y][trial.cell.x] = outcome
      @trial = none
    } else {
      cell = @nearest_unknown(cursor) else return
      @trial = Trial.new(@start.value, @rule, cell, @look_ahead)
    }
  }
}

fn FlipMap.nearest_unknown(self, cursor: Cell) -> Cell? {
  require @start.value.has(cursor)
  claim if result is some(cell) { @start.value.has(cell) and @outcomes[cell.y][cell.x] is none }

  var nearest: Cell? = none, least = Int.max_value()
  for y, row in @outcomes {
    for x, outcome in row {
      if outcome is not none { continue }
      distance = @start.value.distance(cursor, Cell { x, y })
      if distance < least { (nearest, least) = (Cell { x, y }, distance) }
    }
  }

  nearest
}

// What the map says of a cell is the verdict of any game that flips that cell and runs that far,
// with the count of differences that's shown beside it.
pub proof fn tells_the_truth(map: FlipMap, cell: Cell, outcome: Outcome, game: Experiment) {
  require map.start.value.has(cell), map.outcome(cell) == outcome
  require is_run_of(game, map.start.value, map.rule, cell, map.look_ahead)
  claim match outcome {
    :healed(after) => judge(game) == :healed(after)
    :apart(cells) => judge(game) is some(:apart(_)) and game.change?.counts.last() == cells
    :taken_over(cells) => judge(game) == :taken_over and game.change?.counts.last() == cells
  }
}
