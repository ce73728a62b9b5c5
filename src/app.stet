// The state of the game, and what the player can do to it. It knows nothing about the screen.
import random { Rng }
import ./grid { Grid, Percent, Side }

pub type Action = scatter

pub data App {
  rng: Rng,
  // The width and height of the next scatter, which are what fits the window.
  room: (Side, Side),
  grid: Grid,
}

const density: Percent = 30

pub fn App.new(seed: Int, room: (Side, Side)) -> App {
  var rng = random.new(seed)
  grid = Grid.scattered(room.0, room.1, density, edit rng)
  App { rng, room, grid }
}

pub fn App.apply(edit self, action: Action) {
  match action {
    :scatter => @grid = Grid.scattered(@room.0, @room.1, density, edit @rng)
  }
}
