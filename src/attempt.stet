// The player's work on one challenge.
import ./challenge { Challenge, ends_well }
import ./experiment { Experiment }
import ./grid { Cell }

pub type Attempt { pub readonly challenge: Challenge, pub readonly experiment: Experiment }
  claim @experiment.original.start == @challenge.puzzle.start
  claim @experiment.original.rule == @challenge.puzzle.rule
  claim @experiment.generation() <= @challenge.puzzle.deadline
  claim if @experiment.change is some(change) {
    change.generation == 0
      and change.history.start.value == @challenge.puzzle.start.value.flipped(change.cell)
  }

pub fn Attempt.new(take challenge: Challenge) -> Attempt {
  claim result.challenge == challenge and result.experiment.generation() == 0
  claim result.experiment.change is none

  experiment = Experiment.new(challenge.puzzle.start.value, challenge.puzzle.rule)
  Attempt { challenge, experiment }
}

pub fn Attempt.is_at_deadline(self) -> Bool {
  @experiment.generation() == @challenge.puzzle.deadline
}

// Time stops at the deadline.
pub fn Attempt.go_to(edit self, generation: Size) {
  claim @experiment.generation() == min(generation, @challenge.puzzle.deadline)
  claim @challenge == old @challenge and @experiment.change?.cell == (old @experiment).change?.cell

  @experiment.go_to(min(generation, @challenge.puzzle.deadline))
}

// Goes back to generation 0, and flips the cell there.
pub fn Attempt.flip(edit self, cell: Cell) {
  require @challenge.puzzle.start.value.has(cell)
  claim @challenge == old @challenge and @experiment.change?.cell == cell
  claim @experiment.generation() == 0

  @experiment.go_to(0)
  @experiment.flip(cell)
}

pub fn Attempt.undo_flip(edit self) { @experiment.undo_flip() }

pub fn Attempt.is_solved(self) -> Bool {
  // It's solved exactly when the deadline has come, and the flip left the patch as asked.
  claim result
    == (@experiment.original.generation == @challenge.puzzle.deadline
      and @experiment.change is some(change)
      and ends_well(@challenge.puzzle, @challenge.puzzle.start.value.flipped(change.cell)))

  // The flip that the challenge was made from is never turned down.
  claim if @is_at_deadline() and @experiment.change?.cell == @challenge.solution { result }

  @is_at_deadline() and @challenge.puzzle.is_met_by(@experiment.new_grid())
}
