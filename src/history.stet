// One run of the automaton, which can be stepped forward and rewound to any earlier generation.
import ./automaton { becomes, carries_on }
import ./grid { Grid }
import ./rule { Rule }

// Only one generation in this many is kept. A rewind runs forward again from the nearest.
const spacing = 64

// The grids are Frozen because the event loop copies the whole game at every key and tick.
pub type History {
  pub readonly start: Frozen<Grid>,
  pub readonly rule: Rule,
  pub readonly generation: Size,
  pub readonly now: Frozen<Grid>,
  // The latest generation that it has ever reached.
  pub readonly furthest: Size,
  checkpoints: List<Frozen<Grid>>,
}
  // However it got here, the present is just what the rule makes of the start.
  claim becomes(@start.value, @rule, @generation, @now.value)
  claim @generation <= @furthest
  claim @checkpoints.size == @furthest / spacing + 1
  claim every i, saved in @checkpoints { becomes(@start.value, @rule, i * spacing, saved.value) }

pub fn History.new(take grid: Grid, rule: Rule) -> History {
  claim result.start.value == grid and result.rule == rule and result.generation == 0

  start = Frozen.of(grid)
  History { start, rule, generation: 0, now: start, furthest: 0, checkpoints: [start] }
}

pub fn History.advance(edit self) {
  claim @generation == old @generation + 1
  claim @start == old @start and @rule == old @rule

  next = @now.value.next(@rule)
  proof carries_on(@start.value, @rule, @generation, @now.value, 1, next)
  @now = Frozen.of(next)
  @generation += 1
  if @generation > @furthest {
    @furthest = @generation
    if @generation % spacing == 0 { @checkpoints.push(@now) }
  }
}

pub fn History.rewind_to(edit self, generation: Size) {
  require generation <= @generation
  claim @generation == generation
  claim @start == old @start and @rule == old @rule

  (index, rest) = (generation / spacing, generation % spacing)
  grid = @checkpoints[index].value.after(@rule, rest)
  proof carries_on(@start.value, @rule, index * spacing, @checkpoints[index].value, rest, grid)
  @now = Frozen.of(grid)
  @generation = generation
}
