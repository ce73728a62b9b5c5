// What flipping each cell of a grid would come to. It's worked out a little at a time.
import ./grid { Cell, Grid }
import ./rule { Rule }
import ./trial { LookAhead, Outcome, Trial }

pub type FlipMap {
  pub readonly start: Frozen<Grid>,
  pub readonly rule: Rule,
  pub readonly look_ahead: LookAhead,
  // By row and then by column. A cell has none until its flip has been run.
  pub readonly outcomes: List<List<Outcome?>>,
  // The flip that's part of the way through its run.
  trial: Trial? = none,
}

pub fn FlipMap.new(start: Frozen<Grid>, rule: Rule, look_ahead: LookAhead) -> FlipMap {
  unknown: Outcome? = none
  outcomes = List.filled(start.value.height, List.filled(start.value.width, unknown))
  FlipMap { start, rule, look_ahead, outcomes }
}

pub fn FlipMap.is_about(self, grid: Grid, rule: Rule, look_ahead: LookAhead) -> Bool {
  @start.value == grid and @rule == rule and @look_ahead == look_ahead
}

pub fn FlipMap.outcome(self, cell: Cell) -> Outcome? {
  require @start.value.has(cell)

  @outcomes[cell.y][cell.x]
}

pub fn FlipMap.is_complete(self) -> Bool { @outcomes.all(row => not row.has(none)) }

// Each step begins a flip or runs it for one generation, so its time depends only on the grid's
// size.
pub fn FlipMap.work(edit self, cursor: Cell, steps: Size) {
  require @start.value.has(cursor)

  for _ in 0..steps {
    if edit @trial is some(trial) {
      outcome = trial.advance() else continue
      @outcomes[trial.cell.y][trial.cell.x] = outcome
      @trial = none
    } else {
      cell = @nearest_unknown(cursor) else return
      @trial = Trial.new(@start.value, @rule, cell, @look_ahead)
    }
  }
}

fn FlipMap.nearest_unknown(self, cursor: Cell) -> Cell? {
  require @start.value.has(cursor)

  var nearest: Cell? = none, least = Int.max_value()
  for y, row in @outcomes {
    for x, outcome in row {
      if outcome is not none { continue }
      distance = @start.value.distance(cursor, Cell { x, y })
      if distance < least { (nearest, least) = (Cell { x, y }, distance) }
    }
  }

  nearest
}
