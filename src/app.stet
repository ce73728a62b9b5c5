// The state of the game, and what the player can do to it. It knows nothing about the screen.
import random { Rng }
import ./grid { Grid, Percent, Side }
import ./rule { life }

pub type Action = scatter | run_or_pause | step | slower | faster

// These are in generations per second.
const speeds = [2, 5, 10, 20, 40]

pub type Gear = Size where it < speeds.size

pub data App {
  rng: Rng,
  // The width and height of the next scatter, which are what fits the window.
  room: (Side, Side),
  grid: Grid,
  is_running: Bool = false,
  gear: Gear = 2,
}

const density: Percent = 30

pub fn App.new(seed: Int, room: (Side, Side)) -> App {
  var rng = random.new(seed)
  grid = Grid.scattered(room.0, room.1, density, edit rng)
  App { rng, room, grid }
}

pub fn App.apply(edit self, action: Action) {
  match action {
    :scatter => @grid = Grid.scattered(@room.0, @room.1, density, edit @rng)
    :run_or_pause => @is_running = not @is_running
    :step => {
      @is_running = false
      @tick()
    }
    :slower => @gear = max(@gear - 1, 0)
    :faster => @gear = min(@gear + 1, speeds.size - 1)
  }
}

pub fn App.speed(self) -> Int { speeds[@gear] }

// Call this `speed` times a second while the game is running.
pub fn App.tick(edit self) { @grid = @grid.next(life) }
