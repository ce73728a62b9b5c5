// The old history and, once a cell has been flipped, the new one. They move through time together.
import ./automaton { becomes, lives }
import ./counting { Fork, cells_apart, grids_give_the_count, one_flip_counts_one }
import ./grid { Cell, Grid }
import ./history { History }
import ./light_cone { far_cells_agree, is_one_flip, is_within }
import ./rule { Rule }

pub data Change {
  cell: Cell,
  generation: Size,
  // This counts its own generations from the flip, and waits at 0 until the old one gets there.
  history: History,
  // How many cells differed at each generation, from the flip to the present.
  counts: List<Size>,
}

// Whether the two histories have identical grids, `age` generations after the flip.
pub spec fn agree_at(original: History, change: Change, age: Int) -> Bool {
  agree(original.start.value, original.rule, change.generation, change.history.start.value, age)
}

spec fn agree(start: Grid, rule: Rule, generation: Int, flipped: Grid, age: Int) -> Bool {
  every y in 0..start.height {
    every x in 0..start.width {
      lives(flipped, rule, age, x, y) == lives(start, rule, generation + age, x, y)
    }
  }
}

pub spec fn fork_of(original: History, change: Change) -> Fork {
  Fork {
    start: original.start.value,
    rule: original.rule,
    generation: change.generation,
    flipped: change.history.start.value,
  }
}

pub type Experiment { pub readonly original: History, pub readonly change: Change? = none }
  claim if @change is some(change) {
    change.history.rule == @original.rule
      and change.history.generation == max(@original.generation - change.generation, 0)
  }
  // The new history begins with one cell changed, and no other.
  claim if @change is some(change) {
    is_one_flip(
      @original.start.value, @original.rule, change.generation, change.cell,
      change.history.start.value,
    )
  }
  // The chart is at zero for just those generations in which the grids were identical.
  claim if @change is some(change) {
    change.counts.size == change.history.generation + 1
      and every age, count in change.counts { (count == 0) == agree_at(@original, change, age) }
  }
  // Each count is exactly the number of cells that differed in its generation.
  claim if @change is some(change) {
    every age, count in change.counts { count == cells_apart(fork_of(@original, change), age) }
  }

pub fn Experiment.new(take start: Grid, rule: Rule) -> Experiment {
  claim result.original.start.value == start and result.original.rule == rule
  claim result.original.generation == 0 and result.change is none

  Experiment { original: History.new(start, rule) }
}

pub fn Experiment.generation(self) -> Size { @original.generation }

// The number of generations since the flip, or none if there's no flip or it's still to come.
pub fn Experiment.age(self) -> Size? { Size.of(@generation() - (try @change).generation) }

pub fn Experiment.old_grid(self) -> read Grid {
  claim becomes(@original.start.value, @original.rule, @original.generation, result)

  @original.now.value
}

// Until the flip, the two histories are the same one.
pub fn Experiment.new_grid(self) -> read Grid {
  claim if @change is some(change) and change.generation <= @original.generation {
    becomes(
      change.history.start.value,
      @original.rule,
      @original.generation - change.generation,
      result,
    )
  } else {
    result == @original.now.value
  }

  if @change is some(change) and change.generation <= @generation() {
    change.history.now.value
  } else {
    @original.now.value
  }
}

// Flips a cell of the old history's present. This replaces any earlier flip.
pub fn Experiment.flip(edit self, cell: Cell) {
  require @old_grid().has(cell)
  claim @original == old @original
  claim @change is some(change)
    and change.cell == cell
    and change.generation == @generation()
    and change.history.start.value == @old_grid().flipped(cell)

  history = History.new(@old_grid().flipped(cell), @original.rule)
  forked = Change { cell, generation: @generation(), history, counts: [1] }
  proof one_flip_counts_one(fork_of(@original, forked), cell)
  @change = forked
}

pub fn Experiment.undo_flip(edit self) {
  claim @original == old @original and @change is none

  @change = none
}

pub fn Experiment.advance(edit self) {
  claim @generation() == (old self).generation() + 1 and is_same_setup(self, old self)

  @original.advance()
  if edit @change is some(change) and change.generation < @original.generation {
    change.history.advance()
    proof grids_give_the_count(
      fork_of(@original, change),
      change.history.generation,
      @original.now.value,
      change.history.now.value,
    )
    change.counts.push(@original.now.value.count_differences(change.history.now.value))
  }
}

pub fn Experiment.rewind_to(edit self, generation: Size) {
  require generation <= @generation()
  claim @generation() == generation and is_same_setup(self, old self)

  @original.rewind_to(generation)
  if edit @change is some(change) {
    change.history.rewind_to(max(generation - change.generation, 0))
    change.counts.truncate(change.history.generation + 1)
  }
}

pub fn Experiment.go_to(edit self, generation: Size) {
  claim @generation() == generation and is_same_setup(self, old self)

  if generation < @generation() { @rewind_to(generation) }
  while @generation() < generation { @advance() }
}

// Moving through time changes neither the start, nor the rule, nor the flip.
pub spec fn is_same_setup(a: Experiment, b: Experiment) -> Bool {
  a.original.start == b.original.start
    and a.original.rule == b.original.rule
    and a.change?.cell == b.change?.cell
    and a.change?.generation == b.change?.generation
    and a.change?.history.start == b.change?.history.start
}

// Differences never spread faster than one cell per generation, and there are none before the flip.
pub proof fn differences_stay_in_reach(experiment: Experiment, x: Size, y: Size) {
  require x < experiment.old_grid().width, y < experiment.old_grid().height
  claim if experiment.new_grid().rows[y][x] != experiment.old_grid().rows[y][x] {
    experiment.change is some(change)
      and is_within(
        experiment.old_grid(),
        change.cell,
        experiment.generation() - change.generation,
        x,
        y,
      )
  }

  if experiment.change is some(change) {
    (start, rule) = (experiment.original.start.value, experiment.original.rule)
    flipped = change.history.start.value
    far_cells_agree(
      start, rule, change.generation, change.cell, flipped, change.history.generation, x, y,
    )
  }
}
