// The state of the game, and what the player can do to it. It knows nothing about the screen.
import random { Rng }
import ./grid { Grid, Percent, Side }
import ./history { History }
import ./rule { life }

pub type Action =
  | run_or_pause
  | rewind_or_pause
  | step
  | step_back
  | jump
  | jump_back
  | go_to_start
  | slower
  | faster
  | scatter

pub type Motion = paused | running | rewinding

// These are in generations per second.
const speeds = [2, 5, 10, 20, 40]
const jump_size = 10
const density: Percent = 30

pub type Gear = Size where it < speeds.size

pub data App {
  rng: Rng,
  // The width and height of the next scatter, which are what fits the window.
  room: (Side, Side),
  history: History,
  motion: Motion = :paused,
  gear: Gear = 2,
}

pub fn App.new(seed: Int, room: (Side, Side)) -> App {
  var rng = random.new(seed)
  grid = Grid.scattered(room.0, room.1, density, edit rng)
  App { rng, room, history: History.new(grid, life) }
}

pub fn App.apply(edit self, action: Action) {
  match action {
    :run_or_pause => @motion = if @motion is :paused { :running } else { :paused }
    :rewind_or_pause => @motion = if @motion is :rewinding { :paused } else { :rewinding }
    :step => @pause_after(1)
    :step_back => @pause_after(-1)
    :jump => @pause_after(jump_size)
    :jump_back => @pause_after(-jump_size)
    :go_to_start => @pause_after(-@history.generation)
    :slower => @gear = max(@gear - 1, 0)
    :faster => @gear = min(@gear + 1, speeds.size - 1)
    :scatter => @history = History.new(Grid.scattered(@room.0, @room.1, density, edit @rng), life)
  }
}

pub fn App.speed(self) -> Int { speeds[@gear] }

// Call this `speed` times a second.
pub fn App.tick(edit self) {
  match @motion {
    :paused => {}
    :running => @travel(1)
    :rewinding => @travel(-1)
  }
}

// Moves forward or back by some generations, and stops if it comes to the first.
fn App.travel(edit self, steps: Int) {
  target = max(@history.generation + steps, 0)
  if target < @history.generation { @history.rewind_to(target) }
  while @history.generation < target { @history.advance() }
  if target == 0 { @motion = :paused }
}

fn App.pause_after(edit self, steps: Int) {
  @travel(steps)
  @motion = :paused
}
