// Tries one flip out of sight, to see what it comes to. It's run and judged by the same code as
// the player's own flip.
import ./experiment { Experiment }
import ./foresight { foretells, game_follows_trial, has_come_to, is_run_of }
import ./grid { Cell, Grid }
import ./rule { Rule }
import ./verdict { judge }

// How many generations a flip is followed for.
pub type LookAhead = Size where it >= 1

// `after` counts generations from the flip, and `cells` is how many differ at the end.
pub type Outcome = healed(after: Size) | apart(cells: Size) | taken_over(cells: Size)

pub type Trial {
  pub readonly cell: Cell,
  pub readonly look_ahead: LookAhead,
  pub readonly experiment: Experiment,
}
  claim @experiment.change is some(change) and change.cell == @cell and change.generation == 0

pub fn Trial.new(start: Grid, rule: Rule, cell: Cell, look_ahead: LookAhead) -> Trial {
  require start.has(cell)
  claim result.experiment.original.start.value == start and result.experiment.original.rule == rule
  claim result.cell == cell and result.look_ahead == look_ahead
  claim result.experiment.generation() == 0

  var experiment = Experiment.new(start, rule)
  experiment.flip(cell)
  Trial { cell, look_ahead, experiment }
}

// Runs one generation, and returns the outcome if that settles it. A change that has healed stays
// healed, so it needn't be run to the end.
pub fn Trial.advance(edit self) -> Outcome? {
  require @experiment.generation() < @look_ahead
  spec original = (old @experiment).original
  claim @experiment.original.start == original.start and @experiment.original.rule == original.rule
  claim @cell == old @cell and @look_ahead == old @look_ahead
  claim @experiment.generation() == original.generation + 1
  claim if result is some(outcome) {
    foretells(outcome, original.start.value, original.rule, @cell, @look_ahead)
  } else {
    @experiment.generation() < @look_ahead
  }

  @experiment.advance()
  change = @experiment.change else panic("a trial has a flip")
  differing = change.counts[change.counts.size - 1]
  if differing > 0 and @experiment.generation() < @look_ahead { return none }

  outcome: Outcome = match judge(@experiment) else panic("the flip was made at generation 0") {
    :healed(after) => :healed(after)
    :apart(_) => :apart(differing)
    :taken_over => :taken_over(differing)
  }

  prove every game: Experiment {
    if is_run_of(game, original.start.value, original.rule, @cell, @look_ahead) {
      has_come_to(game, outcome)
    }
  } by {
    game_follows_trial(
      @experiment,
      game,
      outcome,
      original.start.value,
      @cell,
      @experiment.generation(),
      @look_ahead,
    )
  }

  outcome
}
