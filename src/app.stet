// The state of the game, and what the player can do to it. It knows nothing about the screen.
import random { Rng }
import ./experiment { Experiment }
import ./grid { Cell, Grid, Percent, Side }
import ./preset { Preset }
import ./rule { Neighbors, Part, Rule }

pub type Action =
  | run_or_pause
  | rewind_or_pause
  | step
  | step_back
  | jump
  | jump_back
  | go_back
  | slower
  | faster
  | move(right: i8, down: i8)
  | flip
  | undo_flip
  | change_lens
  | zoom
  | set_up(Setup)

// These choose a new start or a new rule, and so begin a new history.
pub type Setup =
  | scatter
  | sparser
  | denser
  | wipe
  | draw
  | switch_part
  | toggle(Neighbors)
  | next_preset

pub type Motion = paused | running | rewinding
pub type Lens = both | old_only | new_only

// These are in generations per second.
const speeds = [2, 5, 10, 20, 40]
const jump_size = 10
const density_step = 5
const first_preset = Preset.life

pub type Gear = Size where it < speeds.size

pub data App {
  rng: Rng,
  // The width and height of the next scatter, which are what fits the window.
  room: (Side, Side),
  experiment: Experiment,
  cursor: Cell,
  motion: Motion = :paused,
  gear: Gear = 2,
  lens: Lens = :both,
  is_close_up: Bool = false,
  density: Percent = first_preset.density,
  // The part of the rule that the digits change.
  part: Part = :birth,
  // Why the last action did nothing.
  notice: Text? = none,
}

pub fn App.new(seed: Int, room: (Side, Side)) -> App {
  var rng = random.new(seed)
  grid = Grid.scattered(room.0, room.1, first_preset.density, edit rng)
  App { rng, room, cursor: grid.center(), experiment: Experiment.new(grid, first_preset.rule) }
}

pub fn App.apply(edit self, action: Action) {
  @notice = none
  match action {
    :run_or_pause => @motion = if @motion is :paused { :running } else { :paused }
    :rewind_or_pause => @motion = if @motion is :rewinding { :paused } else { :rewinding }
    :step => @pause_after(1)
    :step_back => @pause_after(-1)
    :jump => @pause_after(jump_size)
    :jump_back => @pause_after(-jump_size)
    :go_back => @go_back()
    :slower => @gear = max(@gear - 1, 0)
    :faster => @gear = min(@gear + 1, speeds.size - 1)
    :move(right, down) => {
      @cursor = @experiment.old_grid().moved(@cursor, right, down)
      @motion = :paused
    }
    :flip => @flip()
    :undo_flip => @experiment.undo_flip()
    :change_lens => @lens = Lens.all[(Int(@lens) + 1) % Lens.all.size]
    :zoom => @is_close_up = not @is_close_up
    :set_up(setup) => @set_up(setup)
  }
}

pub fn App.speed(self) -> Int { speeds[@gear] }

// Call this `speed` times a second.
pub fn App.tick(edit self) {
  match @motion {
    :paused => {}
    :running => @travel(1)
    :rewinding => @travel(-1)
  }
}

// Moves forward or back by some generations, and stops if it comes to the first.
fn App.travel(edit self, steps: Int) {
  target = max(@experiment.generation() + steps, 0)
  @experiment.go_to(target)
  if target == 0 { @motion = :paused }
}

fn App.pause_after(edit self, steps: Int) {
  @travel(steps)
  @motion = :paused
}

// Goes back to the flip, or from there to the start.
fn App.go_back(edit self) {
  steps = if @experiment.age() is some(age) and age > 0 { age } else { @experiment.generation() }
  @pause_after(-steps)
}

fn App.flip(edit self) {
  @experiment.flip(@cursor)
  @lens = :both
  @motion = :running
}

fn App.set_up(edit self, setup: Setup) {
  current = @experiment.original.rule
  match setup {
    :scatter => @scatter(current, @density)
    :sparser => @scatter(current, max(@density - density_step, 0))
    :denser => @scatter(current, min(@density + density_step, 100))
    :wipe => {
      @begin(Grid.empty(@room.0, @room.1), current)
      @motion = :paused
    }
    :draw => @draw()
    :switch_part => @part = if @part is :birth { :survival } else { :birth }
    :toggle(count) => @begin(@experiment.original.start.value, current.toggled(@part, count))
    :next_preset => {
      next = Preset.after(current)
      @scatter(next.rule, next.density)
    }
  }
}

fn App.scatter(edit self, rule: Rule, density: Percent) {
  @density = density
  @begin(Grid.scattered(@room.0, @room.1, density, edit @rng), rule)
}

fn App.draw(edit self) {
  if @experiment.generation() > 0 {
    @notice = "Cells are drawn at generation 0. Go back with g, or flip this one with f."
    return
  }

  @begin(@experiment.old_grid().flipped(@cursor), @experiment.original.rule)
}

fn App.begin(edit self, take start: Grid, rule: Rule) {
  if not start.has(@cursor) { @cursor = start.center() }
  @experiment = Experiment.new(start, rule)
}
